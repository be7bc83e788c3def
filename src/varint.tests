import leb128

fn expect_standard_varint(number: u64) {
  var expected = List<u8>(), out = [u8(0); leb128.max_size]
  var size: Size = 0
  leb128.put(edit expected, number)
  put_varint(edit out, edit size, number)
  expect out[..size] == expected and varint_size(number) == size
}

test "a varint is what std would write" (number: u64) { expect_standard_varint(number) }

test "a varint on each side of every power of two" {
  for bit in 0..64 {
    expect_standard_varint(u64(1) << bit)
    expect_standard_varint((u64(1) << bit) - 1)
  }
}
