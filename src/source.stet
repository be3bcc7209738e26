// The bytes of a grid's file. A large one stays on disk, and is read a part at a time.
import file_details
import io
import unix
import ./words { margin_before, margins }

// A writer can put a file's modification time back, but not the time at which its status changed.
fn is_same_version(a: unix.Metadata, b: unix.Metadata) -> Bool {
  a.is_same_file(b) and (a.size, a.modified, a.changed) == (b.size, b.modified, b.changed)
}

// A file keeps what it was like when it was first opened, since its parts have to belong together.
pub type Source = file(Path, unix.Metadata) | memory(List<u8>)

// A file that's no larger than this is read whole, as is a pipe.
const small_bytes = 1 << 16

pub fn open(path: Path) -> Source {
  if file_details.metadata(path, follow: true) is some(stat)
      and stat.kind is :file
      and stat.size > small_bytes {
    return :file(path, stat)
  }

  :memory(io.read(path))
}

pub fn Source.size(self) -> Size {
  match self {
    :file(_, stat) => stat.size
    :memory(bytes) => bytes.size
  }
}

// Fails if the parts that have been read may be from different versions of the file.
pub fn Source.fail_if_changed(self) { _ = Reader(self) }

// For when a part isn't what it was before.
pub fn Source.fail_as_changed(self) {
  :file(path, _) = self else panic("bytes in memory can't change")
  fail io.error(path, :changed)
}

// Says whether the system has refused to open or read the file, or the file was seen to change.
pub spec fn Source.has_let_down(self) -> Bool {
  self is :file(_, _)
    and (io.open failed _
      or file_details.metadata_of failed _
      or io.File.read_at failed _
      or Source.fail_as_changed failed _)
}

// Each core opens the file for itself, as cores that share an open file slow one another down.
pub type Reader { pub readonly source: read Source, file: io.File?, buffer: List<u8> = [] }

pub spec fn Reader.reads(self, text: Source) -> Bool { identical(@source, text) }

pub fn Reader.new(source: Source) -> Reader {
  claim if succeeds { result.reads(source) } else { source.has_let_down() }

  :file(path, first) = source else return Reader { source, file: none }
  file = io.open(path)
  if not is_same_version(file_details.metadata_of(file), first) { source.fail_as_changed() }
  Reader { source, file }
}

// The system copies fastest between places that are as far into their cache lines.
const cache_line = 64

// Returns some of the bytes, which start after a blank, with the margins that `words` needs.
pub fn Reader.padded(edit self, at: Size, size: Size) -> edit [u8] fails io.Error {
  start = cache_line + at % cache_line
  @buffer.grow_to(start + size + margins, ' ')
  @buffer[start - 1] = ' '
  edit bytes = @buffer[start..start + size]
  if @source is :memory(all) {
    bytes.copy_from(all[at..at + size])
  } else if @file is some(file) and file.read_at(at, edit bytes) < size {
    @source.fail_as_changed()
  }

  @buffer[start - margin_before..start - margin_before + size + margins]
}

// Returns up to `most` bytes.
pub fn Reader.bytes_at(edit self, at: Size, most: Size) -> edit [u8] fails io.Error {
  size = min(most, @source.size() - at)
  @padded(at, size)[margin_before..margin_before + size]
}

// How a core's job ended. A proof can't tell when `cores.map` fails, so a job returns its failure.
pub type Outcome<T> = done(T) | failed(io.Error)

pub inline fn outcome_of<T>(job: fn() -> T fails io.Error) -> Outcome<T> {
  :done(job() catch e { return :failed(e) })
}

pub fn Outcome.value<T>(take self) -> T {
  match take self {
    :done(value) => value
    :failed(e) => fail e
  }
}
