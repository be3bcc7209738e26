// Made-up text for a grid's heights, and a plain way to read it.
import random
import ./words

const usual_shapes: List<Text> = [
  "#", "##", "###", "####", "#.#", "##.#", "####.#", "#.##", "##.##", "###.##", "####.##", "-9999",
]

const rare_shapes: List<Text> = [
  "-#", "-###.##", "-####.##", "-9999.00", "##.", "###.###", "#.######", "####.###", "0000###",
  "11###", "11###.#", "###.####################", "-0", "0", "-9999.", "-09999", "-999#", "-9999.#",
]

const odd_shapes: List<Text> = [
  "nan", "-NaN", "+##", "#e2", ".##", "-.#", "00000000####.#", "-9.999e3",
]

const bad_shapes: List<Text> = [
  "-",
  ".",
  "--#",
  "#-#",
  "#-",
  "#.#.#",
  "#.######.#",
  "##..",
  "-#-",
  "9####",
  "-9####.##",
  "#######",
  "#/#",
  "#:",
  "x",
  "#\u{0}#",
  "\u{c}",
  "°",
  "inf",
]

const gaps: List<Text> = ["\n", "\r\n", "\t", "  ", "\n "]

fn pick(edit rng: random.Rng, choices: [Text]) -> Text { choices[rng.below(choices.size)] }

// Returns runs of words that have the same shape, as in a real grid, with a few that don't.
pub fn any_words(edit rng: random.Rng, count: Size, has_damage: Bool) -> Text {
  (run, rarity) = ([2, 25, 200][rng.below(3)], [3, 40, 5000][rng.below(3)])
  odd = if rng.below(4) == 0 { rare_shapes + odd_shapes } else { rare_shapes }
  damaged = if has_damage and rng.below(2) == 0 { rng.below(count) } else { count }
  var text = if rng.below(8) == 0 { " " } else { "" }, shape = pick(edit rng, usual_shapes)
  for i in 0..count {
    if rng.below(run) == 0 {
      shape = pick(edit rng, if rng.below(rarity) == 0 { odd } else { usual_shapes })
    }

    is_damaged = i == damaged or (i > damaged and rng.below(200) == 0)
    for c in (if is_damaged { pick(edit rng, bad_shapes) } else { shape }).chars {
      if c == '#' { text.add_int(rng.below(10)) } else { text.push_char(c) }
    }

    if i + 1 == count and rng.below(8) == 0 { break }
    text.add(if rng.below(rarity) == 0 { pick(edit rng, gaps) } else { " " })
  }

  text
}

// Reads the words one at a time. One that isn't a height is none, and one that's missing is NaN.
pub fn plain_heights(text: Str, no_data: F32) -> List<F32?> {
  text.bytes.split_in(ascii_set(" \t\r\n")).filter(word => not word.is_empty()).map(word => {
    var at: Size = 0
    number = try words.read_number(word, edit at)
    is_missing = number == no_data or number == -9999.0
    if is_missing { F32.nan() } else if number.abs() > 12_000.0 { none } else { number }
  })
}
