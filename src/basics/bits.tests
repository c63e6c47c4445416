const size = 256

type Place = Size where it <= size
type Edit = range(Place, Place) | window(Place, u64)

// Makes the edits to a bit vector and to a plain list.
fn apply(edits: [Edit]) -> (Bits, List<Bool>) {
  var bits = Bits.new(size), plain = List.filled(size, false)
  for step in edits {
    match step {
      :range(a, b) => {
        (start, end) = (min(a, b), max(a, b))
        expect set_range(edit bits.edit_words(), start, end)
          == plain[start..end].count(is_set => not is_set)
        plain[start..end].fill(true)
      }
      :window(at, pattern) => {
        set_window(edit bits.edit_words(), at, pattern & low_bits(size - at))
        for k in 0..min(64, size - at) {
          if (pattern >> k) & 1 == 1 { plain[at + k] = true }
        }
      }
    }
  }

  (bits, plain)
}

test "bits agree with a plain list" (edits: List<Edit>, at: Place) {
  (bits, plain) = apply(edits)
  expect List.filled_by(size, i => bits.has(i)) == plain
  for k in 0..64 {
    expect ((bits.window(at) >> k) & 1 == 1) == (at + k < size and plain[at + k])
  }
}

test "clear bits are counted and found" (edits: List<Edit>, a: Place, b: Place) {
  (bits, plain) = apply(edits)
  (start, end) = (min(a, b), max(a, b))
  var clear = List<Size>()
  for at in start..end {
    if not plain[at] { clear.push(at) }
  }

  expect bits.find_clear(start, end) == clear.first()
  expect bits.count_clear() == plain.count(is_set => not is_set)
  counted = CountedBits.new(bits)
  expect counted.count_clear(start, end) == clear.size
  for skip, at in clear { expect counted.find_clear(start, skip) == at }
}

test "the counts run on from one block to the next" {
  var bits = Bits.new(200_000)
  _ = set_range(edit bits.edit_words(), 131_000, 132_000)
  counted = CountedBits.new(bits)
  expect counted.count_clear(0, 200_000) == 199_000
  expect counted.count_clear(65_535, 131_073) == 65_465
  expect counted.find_clear(0, 65_536) == 65_536
  expect counted.find_clear(1, 130_999) == 132_000
  expect counted.find_clear(0, 198_999) == 199_999
}

test "the clear bits of several parts are added up" {
  var bits = Bits.new(2 * 64 * words_per_part + 70)
  _ = set_range(edit bits.edit_words(), 100, 64 * words_per_part + 1)
  expect bits.count_clear() == 64 * words_per_part + 169
}

test "an empty vector has no clear bits" {
  expect Bits.new(0).find_clear(0, 0) is none
  expect CountedBits.new(Bits.new(0)).count_clear(0, 0) == 0
}
