#!/bin/sh
# Runs README.md's handler in C, on the device in test/device.c. Its arguments are tested before
# they reach the package, so nothing inside the package shows that it gets a dump.

. test/setup.sh
enter_project package

readme_example handler.stet > handler.stet
readme_example crash.c > crash.c
cat > receiver.stet <<'END'
import local/crashdump { Damaged }

pub data Report { stack_pointer: u64, listed: Size, has_dropped: Bool, first_item: List<u8> }

export fn report(upload: [u8]) -> Report fails Damaged {
  dump = crashdump.read(upload)
  Report {
    stack_pointer: dump.registers[0],
    listed: dump.items.size,
    has_dropped: dump.item_was_dropped,
    first_item: dump.contents(dump.items[0]).bytes,
  }
}
END

stet release handler.stet --lib c -o out
stet build receiver.stet --lib c -o out
cc -O2 -Wall -Wextra -Werror -iquote . -iquote out "$package/test/device.c" \
  out/libhandler.a out/receiver_rt.c out/libreceiver.a -pthread -o device
./device
