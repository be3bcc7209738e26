// Checks and reads a page of heights in text, a vector at a time.
//
// The vector loops look a little way past both ends of a page, so they're given it *padded*: with
// `margin_before` bytes in front, of which the last is a blank, and any `margin_after` behind.
import masks
import ./earth

pub const margin_before = 8
pub const margin_after = 136
pub const margins = margin_before + margin_after

pub const blank = ascii_set(" \t\r\n")

// Each blank is at the index of its own low four bits.
const blanks: [u8; 16] = [' ', 0, 0, 0, 0, 0, 0, 0, 0, '\t', '\n', 0, 0, '\r', 0, 0]

pub inline fn is_blank(byte: u8) -> Bool { blanks[Int(byte & 15)] == byte }

// A page is plain if it ends with a blank, and each word is digits, perhaps after a minus and
// perhaps with a point after one of the first five. `may_be_bad` is false if they're also all under
// 10,000.
pub data Outline { count: Size, is_plain: Bool, may_be_bad: Bool }

const block = 64

// Counts a page's words, and says what it would take to read them.
pub simd fn outline(padded: [u8]) -> Outline {
  require padded.size > margins

  size = padded.size - margins
  var count = 0, odd = [u8(0); block], large = [u8(0); block], at: Size = 0, runs = 0
  while at + block <= size {
    starts = look_over(padded[at..at + margin_before + block], edit odd, edit large)
    count += starts.count_ones()
    if starts.count_ones() < 2 or runs > 8 + at / 256 {
      at += block
      continue
    }

    // The words that follow mostly look like the block's last whole one, and need no closer look.
    // If such runs turn out to be short, the test above stops looking for them.
    last = 63 - starts.leading_zeros()
    stride = last - (63 - (starts ^ (u64(1) << last)).leading_zeros())
    repeats =
      Int(u32(shape_lasts(padded[margin_before + at + last - stride..], stride)) / u32(stride))
    (count, at, runs) = (count - 1 + repeats, at + last + repeats * stride, runs + 1)
  }

  var last = [u8(' '); margin_before + block]
  last[..margin_before + size - at].copy_from(padded[at..margin_before + size])
  count += look_over(last, edit odd, edit large).count_ones()

  is_plain = masks.bitmask_x64(k => odd[k] != 0) == 0 and is_blank(padded[margin_before + size - 1])
  Outline {
    count,
    is_plain,
    may_be_bad: not is_plain or masks.bitmask_x64(k => large[k] != 0) != 0,
  }
}

// Returns a bit for each word that starts in a block, which comes after its margin. Marks the lanes
// of `odd` that a plain page wouldn't have, and those of `large` that have a fifth whole digit.
inline fn look_over(text: [u8], edit odd: [u8; block], edit large: [u8; block]) -> u64 {
  require text.size == margin_before + block

  // In a plain page, blanks come before the minus, the minus before the point, and that before
  // digits.
  for k in 0..block {
    at = margin_before + k
    (byte, previous) = (text[at], text[at - 1])
    var lead = text[at - 5]  // the nearest of the five bytes before that isn't a digit
    lead = if text[at - 4] < '0' { text[at - 4] } else { lead }
    lead = if text[at - 3] < '0' { text[at - 3] } else { lead }
    lead = if text[at - 2] < '0' { text[at - 2] } else { lead }
    is_digit = byte -% '0' < 10
    is_fine = is_digit
      | (is_blank(byte) & (previous != '-'))
      | ((byte == '-') & (previous <= ' '))
      | ((byte == '.') & (previous >= '0') & (lead <= '-'))
    odd[k] = if is_fine { odd[k] } else { 1 }
    least = min(min(min(byte, previous), min(text[at - 2], text[at - 3])), text[at - 4])
    large[k] = if (least >= '0') & (lead <= '-') { 1 } else { large[k] }
  }

  masks.bitmask_x64(
    k => is_blank(text[margin_before + k - 1]) & (not is_blank(text[margin_before + k]))
  )
}

// Returns for how many bytes the rest of a page looks as it does `stride` bytes earlier, if all
// digits look alike. `text` runs from those earlier bytes to the end of the margin.
inline fn shape_lasts(text: [u8], stride: Size) -> Size {
  require stride <= block, text.size >= stride + margin_after

  size = text.size - margin_after - stride
  for at in 0..size by block {
    (earlier, later) = (text[at..at + block], text[at + stride..at + stride + block])
    changes = masks.bitmask_x64(k => max(earlier[k] -% '0', 9) != max(later[k] -% '0', 9))
    if changes != 0 { return min(at + changes.trailing_zeros(), size) }
  }

  size
}

fn is_missing(word: [u8], no_data: F32) -> Bool {
  var at: Size = 0
  not word.is_empty()
    and read_number(word, edit at) is some(number)
    and unless_missing(number, no_data).is_nan()
}

// Returns the size in bytes of a run of missing heights that starts the text, and their number.
pub simd fn missing_at_start(text: [u8], no_data: F32) -> (Size, Size) {
  claim result.0 <= text.size and (result.0 > 0) == (result.1 > 0)

  start = text.skip(0, blank)
  rest = text[start..]
  stride = (rest.find_in(blank) else return (0, 0)) + 1
  if not is_missing(rest[..stride - 1], no_data) { return (0, 0) }
  var end: Size = stride
  while end + block <= rest.size {
    (earlier, later) = (rest[end - stride..end - stride + block], rest[end..end + block])
    if masks.bitmask_x64(k => earlier[k] != later[k]) != 0 { break }
    end += block
  }

  while end < rest.size and rest[end] == rest[end - stride] { end += 1 }
  (start + end / stride * stride, end / stride)
}

// Returns the size in bytes of a run of missing heights that ends the text, but isn't all of it.
pub simd fn missing_at_end(text: [u8], no_data: F32) -> Size {
  if not (text.last() is some(last) and is_blank(last)) { return 0 }
  before = text[..text.size - 1].find_last_where(is_blank) else return 0
  if not is_missing(text[before + 1..text.size - 1], no_data) { return 0 }
  stride = text.size - 1 - before
  var start: Size = before
  while start >= block {
    (earlier, later) = (text[start - block..start], text[start - block + stride..start + stride])
    if masks.bitmask_x64(k => earlier[k] != later[k]) != 0 { break }
    start -= block
  }

  while start > 0 and text[start - 1] == text[start - 1 + stride] { start -= 1 }
  (text.size - 1 - start) / stride * stride
}

// Makes the first `count` of `heights` the page's words after the first `skip`, and may scribble on
// the rest. A word that's `no_data` or -9999 becomes NaN. Returns the index of the first that isn't
// a number, but takes a plain page's on trust.
pub fn read(
  padded: [u8],
  is_plain: Bool,
  skip: Size,
  count: Size,
  no_data: F32,
  edit heights: [F32],
) -> Int? {
  require padded.size > margins, count <= heights.size

  var at = skip_words(padded, skip), done: Size = 0
  if is_plain {
    done = read_runs(padded, edit at, count, no_data, edit heights)
    if done == count or read_mixed(padded[at..], no_data, edit heights[done..count]) { return none }
  }

  page = padded[margin_before..padded.size - margin_after]
  read_singly(page, at, no_data, edit heights[done..count]).map(bad => done + bad)
}

// Reads a whole page, and returns the index of the first word that isn't a height.
pub fn read_checked(padded: [u8], is_plain: Bool, no_data: F32, edit heights: [F32]) -> Int? {
  not_a_number = read(padded, is_plain, 0, heights.size, no_data, edit heights)
  find_too_large(heights[..not_a_number else heights.size]) else not_a_number
}

simd fn find_too_large(heights: [F32]) -> Int? {
  heights.find_where(height => height.abs() > F32(earth.max_height))
}

// Returns where in the page the next word starts, or its size if there's none.
simd fn skip_words(padded: [u8], count: Size) -> Size {
  require padded.size > margins

  size = padded.size - margins
  var left = count
  for at in 0..size by block {
    text = padded[at + margin_before - 1..at + margin_before + block]
    var starts = masks.bitmask_x64(k => is_blank(text[k]) & (not is_blank(text[k + 1])))
    if left < starts.count_ones() {
      for _ in 0..left { starts &= starts -% 1 }
      return min(at + starts.trailing_zeros(), size)
    }

    left -= starts.count_ones()
  }

  size
}

inline fn unless_missing(number: F32, no_data: F32) -> F32 {
  if (number == no_data) | (number == F32(earth.no_height)) { F32.nan() } else { number }
}

// Adds up four digits, one in each byte, with the first lowest.
inline fn value_of(digits: u32) -> u32 {
  pairs = ((digits *% (10 * 256 + 1)) >> 8) & 0x00ff_00ff
  (pairs *% (100 * 65_536 + 1)) >> 16
}

const lanes = 16

// The most that one pass over a run looks at: the longest words, and four bytes before them.
const run_bytes = lanes * 8 + 4

// The form of a word, such as 123.45, as masks for its four bytes before the point and for the four
// from there on. The word after it starts `stride` bytes later.
data Shape { digits: Int, stride: Int, whole_bytes: u32, fraction_bytes: u32, end_byte: u32 }

// Returns none unless the word has from one to four digits, and then up to two decimals.
inline fn shape_of(bytes: u64) -> Shape? {
  others = ~bytes & 0x1010_1010_1010_1010  // Of the bytes in a plain page, only digits have bit 4.
  digits = others.trailing_zeros() / 8
  if not 1 <= digits <= 4 { return none }
  has_point = u8.wrap(bytes >> (8 * digits)) == '.'
  end = if has_point { (others & (others -% 1)).trailing_zeros() / 8 - digits } else { 0 }
  if not 0 <= end <= 3 { return none }
  Shape {
    digits,
    stride: digits + end + 1,
    whole_bytes: ~u32(0) <<% (32 - 8 * digits),
    fraction_bytes: ((u32(1) << (8 * end)) -% 1) & ~u32(0xff),
    end_byte: u32(0xff) << (8 * end),
  }
}

// Neighbouring heights mostly have the same shape, and then their digits are evenly spaced. Reads
// such runs from `at`, for as long as that pays, and returns how many words it read.
simd fn read_runs(
  padded: [u8],
  edit at: Size,
  count: Size,
  no_data: F32,
  edit heights: [F32],
) -> Size {
  require padded.size > margins, count <= heights.size

  page = padded[margin_before..padded.size - margin_after]
  var done: Size = 0, runs = 0
  while done < count and done + lanes <= heights.size and runs <= 16 + done / 8 {
    while at < page.size and page[at] <= ' ' { at += 1 }
    if at >= page.size { break }
    runs += 1
    shape = shape_of(padded.load_le64(margin_before + at)) else break
    text = padded[margin_before + at + shape.digits - 4..]
    edit rest = heights[done..min(count + lanes - 1, heights.size)]
    found = match shape.stride {
      2 => read_run<2>(text, shape, no_data, edit rest)
      3 => read_run<3>(text, shape, no_data, edit rest)
      4 => read_run<4>(text, shape, no_data, edit rest)
      5 => read_run<5>(text, shape, no_data, edit rest)
      6 => read_run<6>(text, shape, no_data, edit rest)
      7 => read_run<7>(text, shape, no_data, edit rest)
      else => read_run<8>(text, shape, no_data, edit rest)
    }

    (at, done) = (at + found * shape.stride, done + found)
  }

  at = min(at, page.size)
  min(done, count)
}

// Returns how many words in a row have the shape. `text` starts four bytes before the first point.
inline fn read_run<stride>(text: [u8], shape: Shape, no_data: F32, edit heights: [F32]) -> Size {
  // In a plain page, only a digit has bit 4, only a point has all of a point's bits, and only a
  // blank comes no later than a space.
  point: u32 = if shape.end_byte == 0xff { 0 } else { u32('.') }
  whole_bits = shape.whole_bytes & 0x1010_1010
  fraction_bits = (shape.fraction_bytes & 0x1010_1010) | point
  last_blank = shape.end_byte & 0x2020_2020
  var done: Size = 0
  while done + lanes <= heights.size and done * stride + run_bytes <= text.size {
    bytes = text[done * stride..done * stride + run_bytes]
    var wholes = [u32(0); lanes], fractions = [u32(0); lanes], numbers = [F32(0); lanes]
    for k in 0..lanes { wholes[k] = bytes.load_le32(k * stride) }
    for k in 0..lanes { fractions[k] = bytes.load_le32(k * stride + 4) }
    for k in 0..lanes {
      whole = value_of(wholes[k] & shape.whole_bytes & 0x0f0f_0f0f)
      decimals = fractions[k] & shape.fraction_bytes & 0x0f0f_0f0f
      hundredths = whole *% 100 +% (((decimals *% (10 * 256 + 1)) >> 16) & 0xff)

      // The hundredths are exact in an F32, so the quotient is rounded as `read_number` rounds it.
      numbers[k] = unless_missing(F32(i32.wrap(hundredths)) / 100.0, no_data)
    }

    for k in 0..lanes { heights[done + k] = numbers[k] }
    misfits = masks.bitmask_x16(k => {
      missing_bits = (~wholes[k] & whole_bits) | (~fractions[k] & fraction_bits)
      (missing_bits != 0) | (fractions[k] & shape.end_byte > last_blank)
    })

    if misfits != 0 { return done + misfits.trailing_zeros() }
    done += lanes
  }

  done
}

// Words are gathered in batches, and then converted. The last block may add 32 to a batch.
const batch = 256

// A loop that stopped at a block's last word would be mispredicted, so they're taken in bursts.
const burst = 11

// Reads a plain page whose words have any shapes. Returns false if one is too long for it.
simd fn read_mixed(padded: [u8], no_data: F32, edit heights: [F32]) -> Bool {
  var tails = [u64(0); batch + block], at: Size = 0, carry: u64 = 0, done: Size = 0
  while done < heights.size {
    var found: Size = 0
    while found < batch and done + found < heights.size {
      if at + margin_before + block > padded.size { return false }
      text = padded[at..at + margin_before + block]
      letters = masks.bitmask_x64(k => text[margin_before + k] > ' ')
      var ends = ~letters & ((letters <<% 1) | carry), to = found
      (found, carry, at) = (found + ends.count_ones(), letters >> 63, at + block)
      while ends != 0 {
        edit part = tails[to..to + burst]
        for k in 0..burst {
          part[k] = text.load_le64(ends.trailing_zeros())
          ends &= ends -% 1
        }

        to += burst
      }
    }

    edit part = heights[done..min(done + found, heights.size)]
    var too_long: u32 = 0
    for i, tail in tails[..part.size] {
      (number, fits) =
        decimal_number(u32.wrap(tail >> 32).swap_bytes(), u32.wrap(tail).swap_bytes())
      part[i] = unless_missing(number, no_data)
      too_long |= if fits { 0 } else { 1 }
    }

    if too_long != 0 { return false }
    done += part.size
  }

  true
}

// Returns a 1 in each byte that's a point, and a 1 in each that's a blank or a minus.
inline fn points_and_stops(bytes: u32) -> (u32, u32) {
  others = (~bytes >> 4) & 0x0101_0101
  points = others & (bytes >> 1) & (bytes >> 2)
  (points, others ^ points)
}

// Reads a word from its last four bytes and the four before them, each with its last byte lowest.
// Also says whether the word's start was among them.
inline fn decimal_number(low: u32, high: u32) -> (F32, Bool) {
  ((low_points, low_stops), (high_points, high_stops)) =
    (points_and_stops(low), points_and_stops(high))
  (stop_bytes, stops) = if low_stops != 0 { (low, low_stops) } else { (high, high_stops) }
  is_negative = stops & (0 -% stops) & stop_bytes & (stop_bytes >> 5) != 0

  // Keep the word's own bytes, and then close up the digits over the point.
  low_kept = (low_stops -% 1) & ~low_stops
  high_kept = if low_stops != 0 { 0 } else { (high_stops -% 1) & ~high_stops }
  (low_digits, high_digits) = (low & low_kept & 0x0f0f_0f0f, high & high_kept & 0x0f0f_0f0f)
  (low_point, high_point) = (low_points & low_kept, high_points & high_kept)
  low_fraction = low_point -% 1
  high_fraction = if low_point != 0 { 0 } else { high_point -% 1 }
  units = (low_digits & low_fraction) | (((low_digits >> 8) | (high_digits <<% 24)) & ~low_fraction)
  myriads = (high_digits & high_fraction) | ((high_digits >> 8) & ~high_fraction)
  mantissa = F32(i32.wrap(value_of(units.swap_bytes()) +% value_of(myriads.swap_bytes()) *% 10_000))

  // The mantissa and the scale are exact, so the quotient is rounded as `read_number` rounds it.
  point = low_point | high_point
  scale = (if point & 0x0100_0100 != 0 { F32(10) } else { F32(1) })
    * (if point > 0x0100 { F32(100) } else { F32(1) })
    * (if high_point != 0 { F32(10_000) } else { F32(1) })
  size = mantissa / scale
  (if is_negative { -size } else { size }, stops != 0)
}

fn read_singly(page: [u8], from: Size, no_data: F32, edit heights: [F32]) -> Int? {
  var at = from
  for i, edit height in heights {
    while at < page.size and is_blank(page[at]) { at += 1 }
    if at == page.size { return i }
    height = unless_missing(read_number(page, edit at) else return i, no_data)
  }

  none
}

// This many digits always fit in an Int.
const max_digits = 18
const powers_of_ten = List.filled_by(max_digits + 1, n => 10.0.powi(n))

// Reads the word at `at`, and moves past it. Nearly every word is a plain decimal, which is read
// here in one pass.
pub inline fn read_number(text: [u8], edit at: Size) -> F32? {
  start = at
  is_negative = text[at] == '-'
  at += Int(is_negative)
  var mantissa: u64 = 0, places = 0
  digits = add_digits(text, edit at, edit mantissa)
  if at < text.size and text[at] == '.' {
    at += 1
    places = add_digits(text, edit at, edit mantissa)
  }

  if 1 <= digits + places <= max_digits and (at == text.size or is_blank(text[at])) {
    size = F32(F64(Int(mantissa)) / powers_of_ten[places])
    return if is_negative { -size } else { size }
  }

  at += text[at..].find_in_or_end(blank)
  read_unusual_number(text[start..at])
}

// Returns how many digits there were. If there are too many, `mantissa` wraps and isn't used.
inline fn add_digits(text: [u8], edit at: Size, edit mantissa: u64) -> Int {
  start = at
  while at < text.size and text[at].is_digit() {
    mantissa = mantissa *% 10 +% u64(text[at] - '0')
    at += 1
  }

  at - start
}

// A number that's too large for an F32 is infinite. That's no height, but may mark a missing one.
fn read_unusual_number(word: [u8]) -> F32? { F32(try (word.to_float() else word.to_inf_or_nan())) }
