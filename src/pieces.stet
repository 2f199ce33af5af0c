// Reads a file or standard input a piece at a time, into a buffer that vector code can overrun.
import io
import ./grid { buffer_size }

// Larger pieces no longer fit in a core's cache, and smaller ones take more system calls.
const large_piece = 256 * 1024
const small_piece = 64 * 1024

// Calls `handle` with a buffer, and the size of the piece at its start.
pub fn for_each<E>(path: Path?, handle: fn([u8], Size) fails E) {
  file = io.open(path else return copy_pieces(io.stdin(), handle))

  // A pipe has no size, and the small ones that the system gives its own files may be wrong.
  size = file.stat().size
  if size > small_piece {
    read_pieces(file, size, handle)
  } else {
    copy_pieces(file.into_reader(), handle)
  }
}

// Like an io.Reader, this stops at the size that the file had at first, and fails if it shrinks.
fn read_pieces<E>(file: io.File, size: Int, handle: fn([u8], Size) fails E) {
  var buffer = List.filled(buffer_size(min(size, large_piece)), u8(0))
  for at in 0..size by large_piece {
    wanted = min(size - at, large_piece)
    if file.read_at(at, edit buffer[..wanted]) < wanted { fail file.error(:busy) }
    handle(buffer, wanted)
  }
}

fn copy_pieces<E>(take input: io.Reader, handle: fn([u8], Size) fails E) {
  var buffer = List.filled(buffer_size(small_piece), u8(0))
  while input.fill(1) > 0 {
    size = min(input.buffered().size, small_piece)
    buffer[..size].copy_from(input.buffered()[..size])
    input.skip(size)
    handle(buffer, size)
  }
}
