// A simulated sensor crashes while it sends a report. It writes a dump of 1 KB, and the receiver
// works out what it was doing.

import crashdump { Cpu, Dump, Machine, Memory, Missing, Options, Region, Scratch, Span, Words }

const register_names = ["r0", "r1", "fp", "sp", "pc"]
const cpu = Cpu { words: Words { width: :bits32 }, stack_pointer: 3, frame_pointer: 2 }

const flash_start: u64 = 0x0800_0000
const ram_start: u64 = 0x2000_0000
const stack = Span(0x2000_f000, 0x1000)
const device_key = Span(0x2000_0400, 16)

// A request has the address of the text to send, and then that of the key to sign it with.
const request: u64 = 0x2000_5a40

data Sensor { registers: [u64; 5], flash: List<u8>, ram: List<u8> }

fn crashed_sensor() -> Sensor {
  var sensor = Sensor {
    registers: [request, 0, 0x2000_f810, 0x2000_f800, 0x0800_1a3c],
    flash: List.filled(0x4_0000, u8(0xff)),
    ram: List.filled(0x1_0000, u8(0xa5)),
  }

  sensor.store(device_key.first, "top secret key!!")
  sensor.store(0x2000_8801, "humidity=-273\n")
  sensor.store_words(request, [0x2000_8801, device_key.first])

  // Three calls. The second has a buffer that's larger than the whole dump.
  sensor.store_words(0x2000_f810, [0x2000_fe40, 0x0800_0f12])
  sensor.store_words(0x2000_fe40, [0x2000_ffe0, 0x0800_0764])
  sensor.store_words(0x2000_ffe0, [0, 0x0800_0120])
  sensor
}

fn Sensor.store(edit self, address: u64, bytes: [u8]) {
  at = Int(address - ram_start)
  @ram[at..at + bytes.size].copy_from(bytes)
}

fn Sensor.store_words(edit self, address: u64, words: [u64]) {
  for i, word in words { @store(address + u64(4 * i), u32(word).le_bytes()) }
}

// This is the device's side, which uses no heap.
fn write_dump(sensor: Sensor, edit out: [u8]) -> Size {
  regions = [
    Region { start: flash_start, bytes: sensor.flash, is_in_image: true },
    Region { start: ram_start, bytes: sensor.ram },
  ]

  private = [device_key]
  machine = Machine { cpu, registers: sensor.registers, stack, memory: Memory(regions, private) }
  var scratch = Scratch<64>()
  crashdump.write(machine, edit scratch, edit out, Options { stack_bytes: 256 })
}

fn print_backtrace(dump: Dump) {
  Console.print("\nBacktrace:\n  {dump.registers[4].hex(8)}")
  var frame = dump.registers[2]
  while frame != 0 {
    Console.print("  {dump.word_at(frame + 4).hex(8)}")
    caller = dump.word_at(frame)
    frame = if caller > frame { caller } else { 0 }  // A corrupt stack could have a cycle.
  }
}

fn describe_text(dump: Dump, pointer_at: u64, size: Size) -> Text {
  (dump.bytes_at(dump.word_at(pointer_at), size).utf8_lossy()) catch Missing(missing) {
    "{missing}"
  }
}

fn main() {
  var out = [u8(0); 1024]
  size = write_dump(crashed_sensor(), edit out)

  dump = crashdump.read(out[..size])
  Console.print("The dump has {size} bytes.\n\nRegisters:")
  for i, name in register_names { Console.print("  {name} {dump.registers[i].hex(8)}") }
  print_backtrace(dump)

  Console.print("\nThe request in r0:")
  Console.print("  text: {describe_text(dump, dump.registers[0], 13)}")
  Console.print("  key:  {describe_text(dump, dump.registers[0] + 4, 16)}")

  Console.print("\nSaved:")
  for range in dump.saved { Console.print("  {range.span}  {range.bytes.size} bytes") }
  Console.print("\nLeft out:")
  for gap in dump.left_out() { Console.print("  {gap.span}  {gap.reason.description}") }
}
