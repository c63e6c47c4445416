import system { FakeDisk }

with Fs, Disk, FileInfo, FileControl = FakeDisk.new()

// The choices of each test with its line if it failed, and the number of lines.
type Contents = (List<(List<Size>, Size?)>, Int)

fn contents(pieces: [Piece]) -> Contents {
  var whole = Log {}, tests = List<(List<Size>, Size?)>()
  for piece in pieces {
    :valid(later) = piece else panic("the log was refused")
    whole.append(later)
  }

  for at, bundle in whole.tests {
    for index in 0..64 {
      columns = bundle.filter(column => (column.tests >> index) & 1 == 1)
      line = whole.marks.first_where(mark => mark.bundle == at and mark.test == index)?.line
      if not columns.is_empty() { tests.push((columns.map(column => column.choice), line)) }
    }
  }

  (tests, whole.lines)
}

test "pieces of any size have each line once" {
  camera = Camera.parse(["a: x y".bytes, "b: x y".bytes])
  labels = Labels.new(camera)
  text = "a=x\r\n\n# a comment that takes several pieces\nfailed b=y a=y\na=y\nfailed b=x"
  Fs.files["log"] = "{each("", byte_order_mark)}{text}{each("", "\n")}".bytes
  expected: Contents = ([([0], none), ([1, 3], 4), ([1], none), ([2], 6)], 6)
  for size in 1..70 {
    expect contents(parse_on_all_cores(io.open("log"), camera, labels, size)) == expected

    var pieces = List<Piece>()
    each_piece(io.reader("log"), size, lines => pieces.push(log.parse(camera, labels, lines)))
    expect contents(pieces) == expected
  }
}
