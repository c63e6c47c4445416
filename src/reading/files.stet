// Reads the settings file and the log.
import cli
import cores
import io
import ../basics/numbering { Choice, Numbering }
import ./camera { Camera, without_comment }
import ./labels { Labels }
import ./log { Log, Piece }

// The log is parsed in pieces of about this many bytes, which fit in a core's cache.
const piece_size = 1 << 18

const byte_order_mark = "\u{feff}"

// A mistake in a file, with a message that says where it is.
pub data BadFile { message: Text }

pub fn read_camera(file: cli.File) -> Camera {
  var lines = List<List<u8>>()
  io.reader(file.path()).each_line(line => lines.push(copy line))
  Camera.parse(lines) catch e {
    fail BadFile { message: "{file.text()}:{e.number}: {e.problem}" }
  }
}

pub fn read_log(file: cli.FileOrDash, camera: Camera, strength: Size) -> Log {
  input = io.reader_or_stdin(file.path())
  _ = Numbering.new(camera.setting_of, strength)  // Refuse a strength before reading a long log.
  labels = Labels.new(camera)
  var whole = Log {}
  if file.path() is some(path) and input.size() is some(size) and size > 4 * piece_size {
    for piece in take parse_on_all_cores(io.open(path), camera, labels, piece_size) {
      add_piece(edit whole, piece, file)
    }
  } else {
    each_piece(input, piece_size, text => {
      add_piece(edit whole, log.parse(camera, labels, text), file)
    })
  }

  whole
}

fn add_piece(edit whole: Log, take piece: Piece, file: cli.FileOrDash) {
  match take piece {
    :valid(later) => whole.append(later)
    :mistake(line) => fail BadFile {
      message: "{file.text()}:{whole.lines + line.number}: {line.problem}",
    }
  }
}

// Passes on whole lines, followed by a margin.
fn each_piece(take input: io.Reader, size: Size, visit: fn([u8]) fails BadFile) {
  if input.fill(3) >= 3 and input.buffered().starts_with(byte_order_mark) { input.skip(3) }
  var text = List<u8>()
  while input.fill(1) > 0 {
    from = min(max(size - text.size, 0), input.buffered().size)
    newline = input.buffered()[from..].find('\n')
    count = if newline is some(at) { from + at + 1 } else { input.buffered().size }
    text.extend(input.buffered()[..count])
    input.skip(count)
    if newline is not none or input.fill(1) == 0 {
      text.grow_by(log.margin, 0)
      visit(text)
      text.clear()
    }
  }
}

// Each piece has the lines that start in `size` bytes of the file.
fn parse_on_all_cores(file: io.File, camera: Camera, labels: Labels, size: Size) -> List<Piece> {
  file_size = file.size()
  cores.map(List.filled_by(file_size.ceil_div(size), index => index * size), start => {
    // The byte before the piece says whether a line starts there.
    from = max(start - 1, 0)
    end = min(start + size, file_size)
    var text =
      read_with_margin(file, from, min(end + max(size / 64, byte_order_mark.size), file_size))
    first = if start > 0 {
      text[..end - from].find_or_end('\n') + 1
    } else if text.starts_with(byte_order_mark) {
      byte_order_mark.size
    } else {
      0
    }

    if first >= end - from and start > 0 { return Piece.valid(Log {}) }
    loop {
      filled = text.size - log.margin
      last = end - from + text[end - from - 1..filled].find_or_end('\n')
      if last <= filled or from + filled == file_size {
        return log.parse(camera, labels, text[first..min(last, filled) + log.margin])
      }

      text = read_with_margin(file, from, min(from + 2 * filled, file_size))
    }
  })
}

// Fails as a Reader does if the file has become shorter.
fn read_with_margin(file: io.File, start: Size, end: Size) -> List<u8> {
  var text = List.filled(end - start + log.margin, u8(0))
  if file.read_at(start, edit text[..end - start]) < end - start { fail file.error(:busy) }
  text
}
