// A grid's heights, which stay in its text and are read when they're needed.
import ./pages { Index, Page }
import ./source { Reader, Source }
import ./words { margins }

// If `has_sea`, the sea's surface is wherever a height is missing or below sea level.
pub data Heights { text: Source, index: Index, no_data: F32, has_sea: Bool = false }

// Pages that follow one another are read together, up to about this many bytes.
const read_bytes = 1 << 16

// Fills `heights` with those from the index `first` on. A missing one is NaN.
pub fn Heights.read(self, first: Size, edit heights: [F32], edit reader: Reader) {
  proved require first + heights.size <= @index.count()
  proved require reader.reads(@text)
  claim reader.reads(@text)
  claim if fails { @text.has_let_down() }

  (pages, end) = (@index.pages[..], first + heights.size)
  var page = pages.partition_point(page => page.first <= first) - 1
  while pages[page].first < end {
    if pages[page].kind is :missing {
      (from, to) = (max(pages[page].first, first), min(pages[page + 1].first, end))
      heights[from - first..to - first].fill(if @has_sea { 0.0 } else { F32.nan() })
      page += 1
      continue
    }

    var last = page + 1
    while pages[last].first < end
        and pages[last].kind is not :missing
        and pages[last].at - pages[page].at < read_bytes {
      last += 1
    }

    @read_pages(pages[page..=last], first, edit heights, edit reader)
    page = last
  }
}

// Reads the wanted part of each of these pages but the last, which only marks the end.
fn Heights.read_pages(self, run: [Page], first: Size, edit heights: [F32], edit reader: Reader) {
  proved require reader.reads(@text)
  claim reader.reads(@text)
  claim if fails { @text.has_let_down() }

  (start, bytes) = (run[0].at, run[run.size - 1].at - run[0].at)
  text = reader.padded(start, bytes)
  for i in 1..run.size {
    (page, next) = (run[i - 1], run[i])
    from = max(page.first, first)
    count = min(next.first, first + heights.size) - from
    padded = text[page.at - start..next.at - start + margins]
    edit rest = heights[from - first..]
    bad = words.read(padded, page.kind is :plain, from - page.first, count, @no_data, edit rest)
    if bad is not none { @text.fail_as_changed() }
    if @has_sea { flood(edit rest[..count]) }
  }
}

simd fn flood(edit heights: [F32]) {
  for edit height in heights {
    height = if height > 0.0 { height } else { 0.0 }
  }
}
