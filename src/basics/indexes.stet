// Sets of indexes into a list, as a bit for each. Sets of the same list have the same size.
import ./bits

pub type Indexes = List<u64>

pub fn empty(size: Size) -> Indexes { List.filled(size.ceil_div(64), u64(0)) }

pub fn all(size: Size) -> Indexes {
  List.filled_by(size.ceil_div(64), word => bits.low_bits(size - word * 64))
}

pub inline fn add(edit set: [u64], index: Size) { set[index / 64] |= u64(1) << (index % 64) }

pub inline fn remove(edit set: [u64], index: Size) { set[index / 64] &= ~(u64(1) << (index % 64)) }

pub inline fn toggle(edit set: [u64], index: Size) { set[index / 64] ^= u64(1) << (index % 64) }

pub inline fn has(set: [u64], index: Size) -> Bool { (set[index / 64] >> (index % 64)) & 1 == 1 }

pub simd fn count(set: [u64]) -> Size { set.sum(word => word.count_ones()) }

pub simd fn keep_only(edit set: [u64], kept: [u64]) {
  require kept.size == set.size

  for word in 0..set.size { set[word] &= kept[word] }
}

pub simd fn remove_all(edit set: [u64], removed: [u64]) {
  require removed.size == set.size

  for word in 0..set.size { set[word] &= ~removed[word] }
}

pub inline fn first(set: [u64]) -> Size? {
  word = try set.find_where(some_bits => some_bits != 0)
  word * 64 + set[word].trailing_zeros()
}

// Makes `both` the indexes that are in both sets, and returns how many there are.
pub inline fn intersect(edit both: [u64], a: [u64], b: [u64]) -> Size {
  require a.size == both.size, b.size == both.size

  var size = 0
  for word in 0..both.size {
    // This lets the compiler drop the overflow guard, and count several words at once.
    invariant 0 <= size <= 64 * word

    both[word] = a[word] & b[word]
    size += both[word].count_ones()
  }

  size
}
