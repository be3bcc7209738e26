// Checks every height in a grid's text, and cuts it into pages, so that any can be found again.
import cores
import ./source { Reader, Source }
import ./words { blank, margin_after, margin_before, margins }

// A page that's `missing` has no heights at all, and needn't be read again.
pub type Kind = missing | plain | unusual

// A page runs up to the next one. `at` is its place in the text, and `first` counts the words
// before it. It starts after a blank, so no word is in two pages.
pub data Page { at: Size, first: Size, kind: Kind }

// `bad` is the first word that isn't a height. The last page is empty, and marks the end.
pub data Index { pages: List<Page> = [], count: Size = 0, bad: Size? = none }

// The usual size of a page in bytes. The text is read 16 pages at a time, and each core takes 512.
pub const page_bytes = 1 << 13

// Indexes the text from `start` on.
pub fn index(text: Source, start: Size, no_data: F32, size: Size) -> Index {
  require size > 0

  var stretches = List<(Size, Size)>(), at = start, reader = Reader(text)
  while at < text.size() {
    end = after_word(edit reader, min(at + 512 * size, text.size()))
    stretches.push((at, end))
    at = end
  }

  // Room that isn't used costs nothing, whereas growing leaves the smaller lists behind.
  var empty = Index {}
  empty.pages.reserve(text.size() / size * 2)
  var whole = cores.fold(
    stretches,
    :in_order,
    empty,
    ((from, to)) => index_stretch(text, from, to, no_data, size),
    (edit sum, take part) => sum.append(part),
  )
  whole.pages.push(Page { at: text.size(), first: whole.count, kind: :unusual })
  whole
}

// Returns the place after the next blank, or the end of the text.
fn after_word(edit reader: Reader, from: Size) -> Size {
  var at = from
  loop {
    bytes = reader.bytes_at(at, 64 + min(at - from, 1 << 16))
    if bytes.is_empty() { return at }
    if bytes.find_in(blank) is some(found) { return at + found + 1 }
    at += bytes.size
  }
}

fn Index.append(edit self, part: Index) {
  if @bad is none and part.bad is some(bad) { @bad = @count + bad }
  for page in part.pages { @pages.push(Page { ..page, first: @count + page.first }) }
  @count += part.count
}

fn index_stretch(text: Source, from: Size, to: Size, no_data: F32, size: Size) -> Index {
  var found = Index {}, reader = Reader(text), wanted = 16 * size, at = from
  while at < to {
    bytes = min(wanted, to - at)
    padded = reader.padded(at, bytes)

    // The last word may have been cut short, and so is read again.
    var whole: Size = bytes
    if at + bytes < to {
      whole =
        (padded[margin_before..margin_before + bytes].find_last_where(words.is_blank) else -1) + 1
    }

    if whole == 0 { wanted *= 2 }
    found.add_pages(padded[..whole + margins], at, no_data, size)
    at += whole
  }

  found
}

// Adds the words of some padded text, which starts at `offset`.
fn Index.add_pages(edit self, padded: [u8], offset: Size, no_data: F32, size: Size) {
  text = padded[margin_before..padded.size - margin_after]
  var at: Size = 0
  while at < text.size {
    (gap_bytes, gap_count) = words.missing_at_start(text[at..], no_data)
    if gap_count > 0 {
      if @pages.last()?.kind != :missing {
        @pages.push(Page { at: offset + at, first: @count, kind: :missing })
      }

      (at, @count) = (at + gap_bytes, @count + gap_count)
      continue
    }

    // A page that runs into the sea stops at the shore.
    last = min(at + size, text.size) - 1
    longest = text[at..min(last + text[last..].find_in_or_end(blank) + 1, text.size)]
    bytes = longest.size - words.missing_at_end(longest, no_data)
    if bytes <= 0 { panic("a page has a word or a blank") }
    @add_page(padded[at..at + bytes + margins], offset + at, no_data)
    at += bytes
  }
}

fn Index.add_page(edit self, padded: [u8], at: Size, no_data: F32) {
  outline = words.outline(padded)
  if outline.may_be_bad and @bad is none {
    var heights = List.filled(outline.count, F32(0))
    @bad = words.read_checked(padded, outline.is_plain, no_data, edit heights).map(i => @count + i)
  }

  @pages.push(Page { at, first: @count, kind: if outline.is_plain { :plain } else { :unusual } })
  @count += outline.count
}
