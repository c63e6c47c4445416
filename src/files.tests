import system { FakeDisk }

with Fs, Disk, FileInfo, FileControl = FakeDisk.new()

// The choices of each test, and the number of lines.
fn contents(pieces: [Piece]) -> (List<List<Size>>, Int) {
  var tests = List<List<Size>>(), lines = 0
  for piece in pieces {
    :tests(bundles, count) = piece else panic("the log was refused")
    lines += count
    for bundle in bundles {
      for index in 0..64 {
        columns = bundle.filter(column => (column.tests >> index) & 1 == 1)
        if not columns.is_empty() { tests.push(columns.map(column => column.choice)) }
      }
    }
  }

  (tests, lines)
}

test "pieces of any size have each line once" {
  camera = Camera.parse(["a: x y".bytes, "b: x y".bytes])
  labels = Labels.new(camera)
  text = "a=x\r\n\n# a comment that takes several pieces\nb=y a=y\na=y\nb=x"
  Fs.files["log"] = "{each("", byte_order_mark)}{text}{each("", "\n")}".bytes
  expected: (List<List<Size>>, Int) = ([[0], [1, 3], [1], [2]], 6)
  for size in 1..70 {
    expect contents(parse_on_all_cores(io.open("log"), camera, labels, size)) == expected

    var pieces = List<Piece>()
    each_piece(io.reader("log"), size, lines => pieces.push(log.parse(camera, labels, lines)))
    expect contents(pieces) == expected
  }
}
