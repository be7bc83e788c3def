// How a machine keeps a register or a pointer in bytes.

pub type ByteOrder = little | big

pub table Width | bytes: Size | largest: u64 {
  bits32        | 4           | 0xffff_ffff
  bits64        | 8           | 0xffff_ffff_ffff_ffff
}

pub data Words { width: Width, order: ByteOrder = :little }

// Returns the word that `bytes` starts with.
internal fn Words.load(self, bytes: [u8]) -> u64 {
  require bytes.size >= @width.bytes

  claim result == @value_of(bytes[..@width.bytes])

  match (@width, @order) {
    (:bits32, :little) => bytes.load_le32(0)
    (:bits32, :big) => bytes.load_be32(0)
    (:bits64, :little) => bytes.load_le64(0)
    (:bits64, :big) => bytes.load_be64(0)
  }
}

internal fn Words.store(self, edit bytes: [u8], word: u64) {
  require bytes.size >= @width.bytes, word <= @width.largest

  claim bytes[..@width.bytes] == @bytes_of(word)

  match (@width, @order) {
    (:bits32, :little) => bytes.store_le32(0, u32(word))
    (:bits32, :big) => bytes.store_be32(0, u32(word))
    (:bits64, :little) => bytes.store_le64(0, word)
    (:bits64, :big) => bytes.store_be64(0, word)
  }
}

// The number that a word's bytes stand for.
internal spec fn Words.value_of(self, bytes: [u8]) -> Int {
  if @order == :big { big_endian(bytes) } else { little_endian(bytes) }
}

// The bytes that stand for a word.
internal spec fn Words.bytes_of(self, word: u64) -> List<u8> {
  claim result.size == @width.bytes
  claim if word <= @width.largest { @value_of(result) == word }

  bytes = big_endian_bytes(word, @width.bytes)
  if @order == :big { bytes } else { bytes.reversed() }
}

internal spec fn Words.can_hold(self, values: [u64]) -> Bool {
  every value in values { value <= @width.largest }
}
