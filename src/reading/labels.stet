// Finds a choice by its label, such as iso=100, several times faster than a Map does. A hash of a
// few bytes gives a guess, one vector comparison checks it, and the Map has the last word.
import masks
import ../basics/numbering { Choice }
import ./camera { Camera }

const slots_per_label = 16

pub type Labels {
  camera: read Camera,
  multiplier: u64,
  guesses: List<u32>,  // a choice for each slot
  heads: List<Head>,   // for each choice
}

// A label's size, and its first bytes.
type Head { bytes: [u8; 32], size: Size }

pub fn Labels.new(camera: Camera) -> Labels {
  require not camera.labels.is_empty()

  var heads = List<Head>(), hashes = List<u64>()
  for label in camera.labels {
    padded = label.bytes + [u8(0); 32]
    var head = Head { bytes: [0; 32], size: label.size }
    head.bytes.copy_from(padded[..32])
    heads.push(head)
    hashes.push(hash(padded, 0, label.size))
  }

  var guesses = List.filled(hashes.size * slots_per_label, u32(0))

  // With few labels, a lucky multiplier gives nearly every one its own slot.
  var multiplier: u64 = 1, best: u64 = 1, fewest = Int.max_value()
  for _ in 0..min(4096.ceil_div(hashes.size), 16) {
    multiplier = multiplier *% 0x9e37_79b9_7f4a_7c15
    collisions = fill_slots(edit guesses, hashes, multiplier)
    if collisions < fewest { (best, fewest) = (multiplier, collisions) }
  }

  _ = fill_slots(edit guesses, hashes, best)
  Labels { camera, multiplier: best, guesses, heads }
}

// Returns how many labels lost their slot to another.
fn fill_slots(edit guesses: [u32], hashes: [u64], multiplier: u64) -> Size {
  slots = hashes.map(hashed => slot_of(hashed, multiplier, guesses.size))
  for choice, slot in slots { guesses[slot] = u32(choice) }
  var lost = 0
  for choice, slot in slots { lost += Int(guesses[slot] != choice) }
  lost
}

// Mixes the first, middle and last 8 bytes.
inline fn hash(text: [u8], start: Size, end: Size) -> u64 {
  require start <= end, end + 8 <= text.size

  last = max(end - 8, start)
  mask = u64.max_value() >> ((8 * (last - end)) & 63)
  (text.load_le64(start) & mask)
    +% (text.load_le64((start + last) / 2) & mask).rotate_left(21)
    +% (text.load_le64(last) & mask).rotate_left(43)
}

inline fn slot_of(hashed: u64, multiplier: u64, slots: Size) -> Int {
  Int((hashed *% multiplier).mul_high(u64(slots)))
}

// In these two, the label is `text[start..end]`, and the text goes on for 32 bytes after it.
pub inline fn Labels.guess(self, text: [u8], start: Size, end: Size) -> u32 {
  @guesses[slot_of(hash(text, start, end), @multiplier, @guesses.size)]
}

pub inline fn Labels.find(self, text: [u8], start: Size, end: Size, guess: u32) -> Choice? {
  head = @heads[guess]
  bytes = text[start..start + 32]
  same = masks.bitmask_x32(k => bytes[k] != head.bytes[k]).trailing_zeros()
  if head.size == end - start and same >= head.size { return guess }

  @camera.choice_with_label(text[start..end])
}
