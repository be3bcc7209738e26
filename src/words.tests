import random
import ./texts

table Part | text: Str {
  minus    | "-"
  point    | "."
  zero     | "0"
  digits   | "617"
  many     | "98765432"
  exponent | "e"
}

test "the quick reader of numbers agrees with the library's" (first: Part, rest: List<Part>) {
  word = first.text + rest.map(part => part.text).join("")
  var at: Size = 0
  quick = read_number("{word}{each("", " 5")}", edit at)
  expect at == word.size
  expect (quick is none) == (word.to_float() is none)
  expect (quick?.is_finite() else false) == (word.to_f32() is not none)
  if quick is some(a) and word.to_f32() is some(b) {
    expect (a - b).abs() <= b.abs() * F32.epsilon()
  }
}

// What follows a page has to make no difference, even if it carries on the page's own pattern.
fn surrounded(page: Str) -> List<u8> {
  concat(["9.9-999 ", page, page.repeat(margin_after).bytes[..margin_after]])
}

test "a page's outline is true of its words" (seed: u32) {
  var rng = random.new(seed)
  page = texts.any_words(edit rng, 1 + rng.below(300), has_damage: true)
  found = outline(surrounded(page))
  plain = texts.plain_heights(page, F32.nan())
  expect found.count == plain.size
  if not found.may_be_bad {
    // To an outline, -9999 is a number like its neighbours.
    numbers = texts.plain_heights(page.replace("9999", "9998"), F32.nan())
    expect numbers.all(height => height is some(h) and h.abs() <= 10_000.0)
  }

  var heights = List.filled(plain.size, F32(0))
  bad = read_checked(surrounded(page), found.is_plain, F32.nan(), edit heights)
  expect bad == plain.find_where(height => height is none)
}

test "any run of a page's words is read exactly as it is one at a time" (seed: u32) {
  var rng = random.new(seed)
  page = texts.any_words(edit rng, 1 + rng.below(700), has_damage: false)
  no_data = [F32(-9999), 0.0, 7.0][rng.below(3)]
  plain = texts.plain_heights(page, no_data)
  skip = rng.below(plain.size)
  count = 1 + rng.below(plain.size - skip)
  var heights = List.filled(count + rng.below(20), F32(0))
  is_plain = outline(surrounded(page)).is_plain
  expect read(surrounded(page), is_plain, skip, count, no_data, edit heights) is none
  expect heights[..count].map(height => height.bits())
    == plain[skip..skip + count].filter_map(height => height?.bits())
}

test "the usual ways to write a height are read by the vector loops" {
  word = each("7 ", "86\n", "905 ", "1617\t", "7.5 ", "86.25 ", "905.00 ", "1617.99 ")
  padded = surrounded(word.repeat(100))
  expect outline(padded) == Outline { count: 100, is_plain: true, may_be_bad: false }
  var heights = [F32(0); 96], at: Size = 0
  expect read_runs(padded, edit at, 96, -9999.0, edit heights) == 96
  expect read_mixed(surrounded("-9999.00 3.5\r\n{word}".repeat(32)), -9999.0, edit heights)
}
