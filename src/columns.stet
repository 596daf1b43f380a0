// Packs a list of numbers that aren't negative into few bits. The list's size isn't stored.
//
// The numbers go in blocks of 128, of which the last may be short. Bits are written lowest first.
//
//   6 bits    the block's order, k
//   a code    the block's unit minus 1, with order 0. Every number in the block is a multiple of it
//   the rest  a code for each number of units, with order k
//
// A code of order k is much like an exponential Golomb code. A number below 2^k is a 1 and then its
// k bits. A number of k + n bits is n 0s, a 1, and then all of its bits but the highest.
import cursor/low_bits { Reader, Writer }

must not panic

const block_size = 128
const order_bits = 6

type Width = Int where 0 <= it <= 63
pub type Natural = Int where it >= 0

pub type Unreadable = cut_short | too_large

pub fn write(edit writer: Writer, numbers: [Natural]) {
  var units: [Natural; block_size] = [0; block_size]
  for block in numbers.chunks(block_size) {
    unit = common_unit(block)
    for i, number in block {
      units[i] = if unit == 1 { number } else { number / unit }
    }

    order = best_order(units[..block.size])

    writer.put(order, order_bits)
    write_code(edit writer, unit - 1, 0)
    for count in units[..block.size] { write_code(edit writer, count, order) }
  }
}

pub fn read(edit reader: Reader, size: Natural) -> List<Natural> fails Unreadable {
  claim if succeeds { result.size == size }

  // Each number takes at least a bit, so a small file can't ask for much memory.
  if size > reader.remaining() { fail :cut_short }
  var numbers = List<Natural>()
  numbers.reserve(size)
  while numbers.size < size {
    order = read_bits(edit reader, order_bits)
    unit = read_code(edit reader, 0).checked_add(1) else fail :too_large
    for _ in 0..min(block_size, size - numbers.size) {
      numbers.push(read_code(edit reader, order).checked_mul(unit) else fail :too_large)
    }
  }

  numbers
}

// Samples are often evenly spaced, or measured in whole metres, and then that needn't cost any
// bits.
fn common_unit(block: [Natural]) -> Int {
  claim result >= 1

  var unit: Natural = 0
  for number in block {
    if unit == 0 or number % unit != 0 { unit = unit.gcd(number) }
    if unit == 1 { break }
  }

  max(unit, 1)
}

// Returns the order that takes the fewest bits. A code's size depends only on its number's width.
fn best_order(block: [Natural]) -> Width {
  require block.size <= block_size

  var counts = [u8(0); 64], widest: Width = 0
  for number in block {
    counts[number.bit_width()] += 1
    widest = max(widest, number.bit_width())
  }

  var best: Width = 0, fewest_bits = Int.max_value()
  for order in 0..=widest {
    var bits = (1 + order) * block.size
    for width in order + 1..=widest { bits += Int(counts[width]) * (2 * (width - order) - 1) }
    if bits < fewest_bits { (best, fewest_bits) = (order, bits) }
  }

  best
}

inline fn write_code(edit writer: Writer, number: Natural, order: Width) {
  excess = max(number.bit_width() - order, 0)
  low_bits = order + max(excess - 1, 0)
  writer.unary(u32(excess))
  writer.put(number, min(low_bits, 32))
  if low_bits > 32 { writer.put(number >> 32, low_bits - 32) }
}

inline fn read_code(edit reader: Reader, order: Width) -> Natural fails Unreadable {
  excess = reader.unary() catch _ { fail :cut_short }
  if excess > 63 - order { fail :too_large }
  if excess == 0 { return read_bits(edit reader, order) }
  low_bits = order + excess - 1
  (1 << low_bits) + read_bits(edit reader, low_bits)
}

inline fn read_bits(edit reader: Reader, width: Width) -> Natural fails Unreadable {
  claim if succeeds { result < 1 << width }

  {
    if width <= 32 { return reader.unsigned(width) }
    low = reader.unsigned(32)
    low + (reader.unsigned(width - 32) << 32)
  } catch _ {
    fail :cut_short
  }
}
