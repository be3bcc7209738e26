import random
import ./texts

test "each page starts at a word's edge, and counts the words before it" (seed: u32) {
  var rng = random.new(seed)
  text = "head " + texts.any_words(edit rng, 1 + rng.below(600), has_damage: true)
  found = index(:memory(copy text.bytes), 5, -9999.0, [1, 7, 150][rng.below(3)])
  for i in 1..found.pages.size {
    (page, next) = (found.pages[i - 1], found.pages[i])
    heights = texts.plain_heights(text[page.at..next.at], -9999.0)
    expect blank.has(text[page.at - 1])
    expect next.first - page.first == heights.size
    if page.kind is :missing {
      expect heights.all(height => height is some(h) and h.is_nan())
    }
  }

  all = texts.plain_heights(text[5..], -9999.0)
  expect (found.count(), found.bad) == (all.size, all.find_where(height => height is none))
}
