// The names of a report's histograms, which are kept in the order of their bytes.

import ./problem { Problem }

// It's bytes and not text, so that a caller's invalid UTF-8 is refused like any other bad name.
pub type Name = List<u8> where is_name(it)

pub fn is_name(bytes: [u8]) -> Bool {
  1 <= bytes.size <= 32 and bytes.all(byte => '!' <= byte <= '~')
}

pub fn is_prefix(bytes: [u8]) -> Bool { bytes.is_empty() or is_name(bytes) }

pub fn checked(bytes: [u8]) -> Name fails Problem {
  claim succeeds == is_name(bytes)
  claim if succeeds { result == bytes }

  if not is_name(bytes) { fail :bad_name }
  copy bytes
}

// Each name comes before all the later ones, so none is there twice.
pub spec fn are_in_order(names: [Name]) -> Bool {
  every j in 0..names.size {
    every i in 0..j { names[i] < names[j] }
  }
}

pub proof fn same_names_same_order(a: [Name], b: [Name]) {
  require are_in_order(a) and are_in_order(b)
  require every name in a {
    any each in b { each == name }
  }

  require every name in b {
    any each in a { each == name }
  }

  claim a == b

  if a.size >= 1 and b.size >= 1 {
    prove a[a.size - 1] == b[b.size - 1]
    same_names_same_order(a[..a.size - 1], b[..b.size - 1])
  }
}

// Whether a report with this many histograms can have these names. An unnamed one has none.
pub spec fn are_for(names: [Name], histograms: Int) -> Bool {
  are_in_order(names) and (names.is_empty() or names.size == histograms)
}

// Returns the position that a name has, or would have if it were added.
pub fn place_of(names: [Name], name: [u8]) -> Size {
  proved require are_in_order(names)

  claim result <= names.size
  claim every i in 0..result { names[i] < name }
  claim every i in result..names.size { names[i] >= name }

  names.partition_point(each => each < name)
}

// Returns a name's position. It's a binary search, since a collector has thousands.
pub fn find(names: [Name], name: [u8]) -> Size? {
  proved require are_in_order(names)

  claim if result is some(at) { at < names.size }
  claim every i in 0..names.size { (names[i] == name) == (result == i) }

  at = place_of(names, name)
  if at < names.size and names[at] == name { at } else { none }
}

// Returns each of the names once, in order.
pub fn in_order(take names: List<Name>) -> List<Name> {
  claim are_in_order(result)
  claim every name: Name { result.has(name) == (old names).has(name) }

  names.sort()
  names.dedup()
  names
}

// Returns whether each name begins with the prefix. If all do, or none, the list is empty, since no
// histogram is then favored over another.
pub fn favored_by(names: [Name], prefix: [u8]) -> List<Bool> {
  claim result.is_empty() or result.size == names.size
  claim every i in 0..result.size { result[i] == names[i].starts_with(prefix) }
  claim if result.is_empty() {
    every a in names {
      every b in names { a.starts_with(prefix) == b.starts_with(prefix) }
    }
  }

  if names.all(name => name.starts_with(prefix)) { return [] }
  if not names.any(name => name.starts_with(prefix)) { return [] }
  names.map(name => name.starts_with(prefix))
}
