// Counts the heights on the lines of a grid's text, to see whether they bear its header out.
import ./source { Reader, Source }
import ./words { is_blank }

// CR LF ends a line and then an empty one, which makes no difference.
const line_ends = ascii_set("\r\n")

// Says whether the text from `start` on has heights, and `wanted` on each line that has any. It
// reads `size` bytes at a time, and stops at a line that doesn't, which is usually the first.
pub fn all_have(text: Source, start: Size, wanted: Size, size: Size) -> Bool {
  require size > 0, wanted > 0

  var reader = Reader(text), has_full_line = false, on_line = 0, is_in_word = false
  for at in start..text.size() by size {
    var rest = reader.bytes_at(at, size)[..]

    // A word that was cut in two has been counted already.
    if is_in_word and not is_blank(rest[0]) { on_line -= 1 }
    is_in_word = not is_blank(rest[rest.size - 1])
    loop {
      (line, after) = rest.cut_in(line_ends)
      on_line += count_words(line)
      if on_line > wanted { return false }
      rest = after else break
      if on_line == 0 { continue }
      if on_line < wanted { return false }
      (has_full_line, on_line) = (true, 0)
    }
  }

  if on_line == 0 { has_full_line } else { on_line == wanted }
}

simd fn count_words(line: [u8]) -> Int {
  var count = Int(line.first() is some(first) and not is_blank(first))
  for i in 1..line.size {
    count += Int(is_blank(line[i - 1]) & (not is_blank(line[i])))
  }

  count
}
