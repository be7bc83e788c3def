#!/bin/sh
# Releases programs that add the package as README.md says. Stet checks generic code again for each
# importer, and not as it does here, so nothing inside the package shows that they can ship.

. test/setup.sh
enter_project tool

# Releases src/main.stet, and checks the first line that it prints.
expect_release() {
  stet release
  out/main > printed
  first=$(head -n 1 printed)
  [ "$first" = "$1" ] || { echo "expected '$1', but it printed '$first'"; exit 1; }
}

# proved.stet lists 128, and not the others.
for size in 3 100 128 4096; do
  echo "README.md's example, with Scratch<$size>"
  with_scratch "$size" first_dump.stet > src/main.stet
  expect_release "200003ff held 7"
  readme_example first_dump.txt | diff - printed
done

echo "That example, changed as README.md says for a program that only panics explicitly"
echo "must only panic explicitly" > src/main.stet
readme_example first_dump.stet | sed 's/out\[\.\.size\]/out.first_items(size)/' >> src/main.stet
expect_release "200003ff held 7"

echo "README.md's example of items"
readme_example items.stet > src/main.stet
expect_release "log: d; link down"
diff - printed <<'END'
log: d; link down
task at 20006800: 64 bytes
memory at 20006840 is missing (not chosen)
END

echo "README.md's example of a list that's made at boot"
cat > src/main.stet <<'END'
import local/crashdump { Cpu, Item, Machine, Memory, Region, Scratch, Span, Words }

END
readme_example boot_items.stet >> src/main.stet
cat >> src/main.stet <<'END'

fn main() {
  // What those words hold by the time of the crash.
  var ram = List.filled(0x10000, u8(7))
  ram.store_le32(0x800, 17)
  ram.store_le32(0x900, 0x2000_6800)
  regions = [Region { start: 0x2000_0000, bytes: ram }]
  machine = Machine {
    cpu: Cpu { words: Words { width: :bits32 }, stack_pointer: 0 },
    registers: [0x2000_ff00],
    stack: Span(0x2000_f000, 0x1000),
    memory: Memory(regions, []),
  }

  var scratch = Scratch<128>(), out = [u8(0); 1024]
  size = crashdump.write(machine, edit scratch, edit out, items: items)

  // The receiver gets the values, and not their addresses.
  for entry in crashdump.read(out[..size]).items {
    match entry.kind {
      :log(count) => Console.print("{count} bytes were logged")  // 17 bytes were logged
      :task(pointer) => Console.print("task at {pointer.hex(8)}")  // task at 20006800
      :block => {}
    }
  }
}
END
expect_release "17 bytes were logged"
diff - printed <<'END'
17 bytes were logged
task at 20006800
END

echo "The demo, which makes the calls that the example doesn't"
sed 's|^import crashdump|import local/crashdump|' "$package/demo/main.stet" > src/main.stet
expect_release "The dump has 1024 bytes."

echo "A program that proves, for its own size of Scratch, that writing ends without a panic"
cat > src/main.stet <<'END'
import local/crashdump { Cpu, Item, Machine, Memory, Scratch, Span, Words }

fn on_crash(machine: Machine, items: [Item], edit scratch: Scratch<100>, edit out: [u8]) -> Size {
  claim never panics
  claim terminates

  crashdump.write(machine, edit scratch, edit out, items: items)
}

fn main() {
  cpu = Cpu { words: Words { width: :bits32 }, stack_pointer: 0 }
  machine = Machine { cpu, registers: [0], stack: Span(0, 1), memory: Memory([], []) }
  var scratch = Scratch<100>(), out = [u8(0); 13]
  Console.print("{on_crash(machine, [], edit scratch, edit out)} bytes")
}
END
expect_release "13 bytes"
