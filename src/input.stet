// Feeds a file or standard input to the parser.
import io
import ./scenario { Parser, Scenario }

// A larger buffer costs more in new pages of memory than it saves in reads.
const buffer_bytes = 16 * 1024

// Reads standard input if there's no path.
pub fn read_scenario(path: Path?) -> Scenario {
  opened = if path is some(name) { some(io.open(name)) } else { io.open_stdin() }
  file = take opened else return read_stream(io.stdin())
  stat = file.stat()

  // A small size may be made up, as it is in /proc, and a Reader allows for that.
  if stat.kind is :file and stat.size > buffer_bytes {
    read_file(file, stat.size)
  } else {
    read_stream(file.into_reader())
  }
}

// Like an `io.Reader`, this stops at the size that the file had, and fails if it has shrunk.
fn read_file(file: io.File, size: Size) -> Scenario {
  var parser = Parser(size), buffer = List.filled(buffer_bytes, u8(0)), at = 0
  loop {
    wanted = min(size - at, buffer.size)
    if file.read_at(at, edit buffer[..wanted]) < wanted { fail file.error(:busy) }
    used = parser.read_most(buffer[..wanted])
    if at + wanted == size { return parser.finish(buffer[used..wanted]) }
    if used == 0 { buffer.grow_by(buffer.size, 0) }  // The line is longer than the buffer.
    at += used
  }
}

fn read_stream(take reader: io.Reader) -> Scenario {
  var parser = Parser(0)
  loop {
    // The next byte may end a bad line, so this waits for no more than that.
    unfinished = reader.buffered().size
    if reader.fill(unfinished + 1) <= unfinished { return parser.finish(reader.buffered()) }

    // Searching just the new text keeps a very long line from being searched over and over.
    if reader.buffered()[unfinished..].find('\n') is not none {
      reader.skip(parser.read(reader.buffered()))
    }
  }
}
