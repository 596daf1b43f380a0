fn packed(numbers: [Natural]) -> List<u8> {
  var writer = Writer.new()
  write(edit writer, numbers)
  writer.finish()
}

fn unpacked(bytes: [u8], size: Natural) -> List<Natural> {
  var reader = low_bits.reader(bytes)
  read(edit reader, size)
}

// Packs 0s and 1s in the order that they're written, and skips the spaces.
fn from_bits(text: Str) -> List<u8> {
  bits = text.bytes.filter(byte => byte != ' ')
  var bytes = List.filled(bits.size.ceil_div(8), u8(0))
  for i, bit in bits { bytes[i / 8] |= (bit - '0') << (i % 8) }
  bytes
}

test "the format, worked by hand" {
  // The unit is 1 + 4, so there are 2, 3, 1 and 6 units. Orders 1 and 2 tie, and the lower wins.
  expect packed([10, 15, 5, 30]) == from_bits("100000  0001 00  01 0  01 1  1 1  001 01")
  expect packed([0, 0, 0]) == from_bits("000000 1  1 1 1")
  expect packed([]).is_empty()
}

test "reading undoes writing" (numbers: List<Natural>) {
  expect unpacked(packed(numbers), numbers.size) == numbers
}

test "every width, at the edges of a block" {
  for width in 0..=63 {
    for size in [1, 127, 128, 129, 256] {
      largest = Int.max_value() >> (63 - width)
      alike: List<Natural> = List.filled_by(size, i => max(largest - i, 0))
      expect unpacked(packed(alike), size) == alike

      one_large: List<Natural> =
        List.filled_by(size, i => if i == size - 1 { largest } else { i % 2 })
      expect unpacked(packed(one_large), size) == one_large
    }
  }
}

type Block = List<Natural> where it.size <= block_size

fn bits_taken(block: [Natural], order: Width) -> Int {
  var writer = Writer.new()
  for number in block { write_code(edit writer, number, order) }
  8 * writer.out.size + writer.pending
}

test "no order is shorter than the one that's chosen" (block: Block, other: Width) {
  expect bits_taken(block, best_order(block)) <= bits_taken(block, other)
}

test "a column that's cut short anywhere is refused" {
  bytes = packed(List.filled_by(200, i => i * i))
  for size in 0..bytes.size { expect unpacked(bytes[..size], 200) fails :cut_short }
  expect unpacked(bytes, Int.max_value()) fails :cut_short
}

test "a number that doesn't fit in 63 bits is refused" {
  ones = "1".repeat(63)
  expect unpacked(from_bits("111111 1  1 {ones}"), 1) == [Int.max_value()]
  expect unpacked(from_bits("111111 1  01 {ones}"), 1) fails :too_large
  expect unpacked(from_bits("111111 01  1 {ones}"), 1) fails :too_large

  // The unit is one more than the largest number.
  expect unpacked(from_bits("000000 {"0".repeat(63)}1 {ones[1..]}  1"), 1) fails :too_large
}
