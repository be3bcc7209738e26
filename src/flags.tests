fn mark(name: Str, column: Size) -> Mark {
  Mark { name, height: 0.0, x: column * dots_across, angle: 0.0, distance: 0.0 }
}

test "flags fly over the poles that they reach across" {
  marks = [mark("Barn Bluff", 0), mark("富士山", 4), mark("Ida", 11), mark("Emmett", 23)]
  expect Flags(marks, 24, 4).text(2) == """
      ┌Barn Bluff
      │   ┌富士山
      │   │      ┌Ida  Emmett┐
    
    """
  expect Flags([], 24, 4).text(2) == ""
}

// Characters that take two columns or none, or that join up with their neighbours.
table Letter | text: Str {
  plain      | "a"
  wide       | "山"
  accent     | "\u{301}"
  joiner     | "\u{200d}"
  as_emoji   | "\u{fe0f}"
  heart      | "❤"
  emoji      | "🗻"
  skin_tone  | "\u{1f3fd}"
  half_flag  | "\u{1f1e6}"
  keycap     | "\u{20e3}"
  vowel_jamo | "\u{1161}"
}

// The proofs count columns on this footing.
test "a flag is printed one column wider than its name, whatever the name" (letters: List<Letter>) {
  name = letters.map(letter => letter.text).join("")
  width = unicode.display_width(name) + 1
  column = each(0, width - 1)
  expect unicode.display_width(Flags([mark(name, column)], width, 1).text(0).trim_end()) == width
}
