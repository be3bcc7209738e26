// Checks every height in a grid's text, and cuts it into pages, so that any can be found again.
import cores
import ./source { Reader, Source }
import ./words { blank, margin_after, margin_before, margins }

// A page that's `missing` has no heights at all, and needn't be read again.
pub type Kind = missing | plain | unusual

// A page runs up to the next one. `at` is its place in the text, and `first` counts the words
// before it. It starts after a blank, so no word is in two pages.
pub data Page { at: Size, first: Size, kind: Kind }

// Both their places and their counts run forward, and the first page has no words before it.
pub spec fn are_in_order(pages: [Page]) -> Bool {
  (pages.size == 0 or pages[0].first == 0) and every j in 0..pages.size {
    every i in 0..j {
      pages[i].at < pages[j].at and pages[i].first <= pages[j].first
    }
  }
}

// `bad` is the first word that isn't a height. The last page is empty, and marks the end.
pub type Index { pub readonly pages: List<Page>, pub readonly bad: Size? } where pages.size > 0
  claim are_in_order(@pages)

// Returns how many words the pages have between them.
pub fn Index.count(self) -> Size { @pages[@pages.size - 1].first }

pub fn Index.end(self) -> Size { @pages[@pages.size - 1].at }

// The pages of the text from `start` up to `end`, which have `count` words.
type Stretch { start: Size, end: Size, pages: List<Page> = [], count: Size = 0, bad: Size? = none }
  claim are_in_order(@pages)
  claim every page in @pages { page.at < @end and page.first <= @count }
  claim if @pages.size == 0 { @start == @end and @count == 0 } else { @pages[0].at == @start }

// The usual size of a page in bytes. The text is read 16 pages at a time, and each core takes 512.
pub const page_bytes = 1 << 13

// Indexes the text from `start` on.
pub fn index(text: Source, start: Size, no_data: F32, size: Size) -> Index {
  require size > 0, start <= text.size()

  // The pages leave out none of the text.
  claim if succeeds { result.pages[0].at == start and result.end() == text.size() }

  var stretches = List<(Size, Size)>(), at = start, reader = Reader(text)
  while at < text.size() {
    end = after_word(edit reader, min(at + 512 * size, text.size()))
    stretches.push((at, end))
    at = end
  }

  // Room that isn't used costs nothing, whereas growing leaves the smaller lists behind.
  var empty = Stretch { start, end: start }
  empty.pages.reserve(text.size() / size * 2)
  whole = cores.fold(
    stretches,
    :in_order,
    empty,
    ((from, to)) => index_stretch(text, from, to, no_data, size),
    (edit sum, take part) => sum.append(part),
  )
  whole.finish(text.size())
}

fn Stretch.finish(take self, end: Size) -> Index {
  require @end == end

  var pages = take @pages
  pages.push(Page { at: end, first: @count, kind: :unusual })
  Index { pages, bad: @bad }
}

// Returns the place after the next blank, or the end of the text.
fn after_word(edit reader: Reader, from: Size) -> Size {
  var at = from
  loop {
    bytes = reader.bytes_at(at, 64 + min(at - from, 1 << 16))
    if bytes.is_empty() { return at }
    if bytes.find_in(blank) is some(found) { return at + found + 1 }
    at += bytes.size
  }
}

fn Stretch.append(edit self, part: Stretch) {
  require part.start == @end
  claim @start == old @start and @end == part.end and @count == old @count + part.count

  if @bad is none and part.bad is some(bad) { @bad = @count + bad }
  for page in part.pages { @pages.push(Page { ..page, first: @count + page.first }) }
  (@end, @count) = (part.end, @count + part.count)
}

fn index_stretch(text: Source, from: Size, to: Size, no_data: F32, size: Size) -> Stretch {
  require from <= to
  claim if succeeds { result.start == from and result.end == to }

  var found = Stretch { start: from, end: from }, reader = Reader(text), wanted = 16 * size
  while found.end < to {
    at = found.end
    bytes = min(wanted, to - at)
    padded = reader.padded(at, bytes)

    // The last word may have been cut short, and so is read again.
    var whole: Size = bytes
    if at + bytes < to {
      whole =
        (padded[margin_before..margin_before + bytes].find_last_where(words.is_blank) else -1) + 1
    }

    if whole == 0 { wanted *= 2 }
    found.add_pages(padded[..whole + margins], no_data, size)
  }

  found
}

// Adds the words of the padded text that comes next.
fn Stretch.add_pages(edit self, padded: [u8], no_data: F32, size: Size) {
  claim @start == old @start and @end == old @end + padded.size - margins

  text = padded[margin_before..padded.size - margin_after]
  var at: Size = 0
  while at < text.size {
    (gap_bytes, gap_count) = words.missing_at_start(text[at..], no_data)
    if gap_count > 0 {
      if @pages.last()?.kind != :missing {
        @pages.push(Page { at: @end, first: @count, kind: :missing })
      }

      (at, @end, @count) = (at + gap_bytes, @end + gap_bytes, @count + gap_count)
      continue
    }

    // A page that runs into the sea stops at the shore.
    last = min(at + size, text.size) - 1
    longest = text[at..min(last + text[last..].find_in_or_end(blank) + 1, text.size)]
    bytes = longest.size - words.missing_at_end(longest, no_data)
    if bytes <= 0 { panic("a page has a word or a blank") }
    @add_page(padded[at..at + bytes + margins], no_data)
    at += bytes
  }
}

fn Stretch.add_page(edit self, padded: [u8], no_data: F32) {
  claim @start == old @start and @end == old @end + padded.size - margins

  outline = words.outline(padded)
  if outline.may_be_bad and @bad is none {
    var heights = List.filled(outline.count, F32(0))
    @bad = words.read_checked(padded, outline.is_plain, no_data, edit heights).map(i => @count + i)
  }

  @pages.push(Page {
    at: @end,
    first: @count,
    kind: if outline.is_plain { :plain } else { :unusual },
  })

  (@end, @count) = (@end + padded.size - margins, @count + outline.count)
}
