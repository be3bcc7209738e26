// The bytes of a grid's file. A large one stays on disk, and is read a part at a time.
import io

pub type Source = file(io.File, io.Stat) | memory(List<u8>)

// A file that's no larger than this is read whole, as is a pipe.
const small_bytes = 1 << 16

pub fn open(path: Path) -> Source {
  if io.stat(path) is some(stat) and stat.kind is :file and stat.size > small_bytes {
    file = io.open(path)
    opened = file.stat()
    return :file(file, opened)
  }

  :memory(io.read(path))
}

pub fn Source.size(self) -> Size {
  match self {
    :file(_, stat) => stat.size
    :memory(bytes) => bytes.size
  }
}

pub fn Source.read(self, at: Size, edit into: [u8]) {
  match self {
    :file(file, _) => if file.read_at(at, edit into) < into.size { @fail_as_changed() }
    :memory(bytes) => into.copy_from(bytes[at..at + into.size])
  }
}

// Returns up to `most` bytes.
pub fn Source.bytes_at(self, at: Size, most: Size) -> List<u8> {
  var bytes = List.filled(min(most, @size() - at), u8(0))
  @read(at, edit bytes)
  bytes
}

// Fails if the parts that have been read may be from different versions of the file.
pub fn Source.fail_if_changed(self) {
  :file(file, opened) = self else return
  now = file.stat()
  if (now.size, now.modified) != (opened.size, opened.modified) { @fail_as_changed() }
}

// For when a part isn't what it was before.
pub fn Source.fail_as_changed(self) {
  :file(file, _) = self else panic("bytes in memory can't change")
  fail file.error(:changed)
}
