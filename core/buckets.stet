// The nested buckets that delays are counted in.
//
// The finest ones are called slots. Each delay under 64 microseconds has its own, and after that
// there are 32 for each doubling, so a slot's width is at most 1/32 of the delays in it. The last
// slot has everything from about 19 hours up.
//
// A bucket of level n is a run of 2^n slots that starts at a multiple of 2^n. So of any two
// buckets, either one contains the other, or they don't overlap.

pub const slot_count = 1024
pub const top_level = 10

pub type Slot = Int where 0 <= it < slot_count
pub type Level = Int where 0 <= it <= top_level

// ## Slots and delays

// The smallest delay that's counted in a slot.
pub fn lowest_delay(slot: Slot) -> u64 {
  if slot < 64 { u64(slot) } else { u64(32 + slot % 32) << (slot / 32 - 1) }
}

// The largest delay that's counted in a slot.
pub fn highest_delay(slot: Slot) -> u64 {
  if slot == slot_count - 1 { u64.max_value() } else { lowest_delay(slot + 1) - 1 }
}

pub fn slot_of(delay: u64) -> Slot {
  claim lowest_delay(result) <= delay <= highest_delay(result)

  if delay < 64 { return Int(delay) }
  if delay >= lowest_delay(slot_count - 1) { return slot_count - 1 }
  shift = delay.bit_width() - 6
  32 * shift + Int(delay >> shift)
}

pub proof fn slots_are_in_order(a: Slot, b: Slot) {
  claim if a < b { highest_delay(a) < lowest_delay(b) }
}

pub proof fn a_slot_has_its_ends(slot: Slot) {
  claim slot_of(lowest_delay(slot)) == slot and slot_of(highest_delay(slot)) == slot

  slots_are_in_order(slot, slot_of(lowest_delay(slot)))
  slots_are_in_order(slot_of(lowest_delay(slot)), slot)
  slots_are_in_order(slot, slot_of(highest_delay(slot)))
  slots_are_in_order(slot_of(highest_delay(slot)), slot)
}

// ## Buckets

pub data Bucket { first: Slot, level: Level } where first % (1 << level) == 0

// The bucket that contains all the others.
pub const whole = Bucket { first: 0, level: top_level }

pub fn Bucket.last(self) -> Slot { @first + (1 << @level) - 1 }

pub fn Bucket.contains(self, other: Bucket) -> Bool {
  @first <= other.first and other.last() <= @last()
}

// The order that buckets are kept in: by their first slots, and each before the ones inside it.
pub fn Bucket.is_before(self, other: Bucket) -> Bool {
  @first < other.first or (@first == other.first and @level > other.level)
}

// How many buckets a level has.
pub fn count_at(level: Level) -> Size { slot_count >> level }

// Returns one of a level's buckets, counting from 0.
pub fn nth(index: Size, level: Level) -> Bucket {
  require index < count_at(level)

  Bucket { first: index << level, level }
}

// Returns the bucket of this level that has the slot.
pub fn around(slot: Slot, level: Level) -> Bucket {
  claim result.level == level and result.first <= slot <= result.last()

  Bucket { first: (slot >> level) << level, level }
}

// Returns the smallest bucket that contains both. Its level is set by the highest bit in which
// their slots differ.
pub fn enclosing(a: Bucket, b: Bucket) -> Bucket {
  claim result.contains(a) and result.contains(b)

  first = min(a.first, b.first)
  last = max(a.last(), b.last())
  around(first, (u64(first) ^ u64(last)).bit_width())
}

pub proof fn enclosing_is_smallest(a: Bucket, b: Bucket, other: Bucket) {
  claim if other.contains(a) and other.contains(b) { other.contains(enclosing(a, b)) } by bits
}

pub proof fn nested_or_apart(a: Bucket, b: Bucket) {
  claim a.contains(b) or b.contains(a) or a.last() < b.first or b.last() < a.first by bits
}

// Where neither of two buckets contains the other, any parts of them are as far apart as they are.
pub proof fn parts_have_the_same_enclosing(a: Bucket, b: Bucket, in_a: Bucket, in_b: Bucket) {
  require a.contains(in_a) and b.contains(in_b)

  claim enclosing(a, b) == a or enclosing(a, b) == b or enclosing(a, b) == enclosing(in_a, in_b)

  spec inner = enclosing(in_a, in_b)
  nested_or_apart(a, b)
  nested_or_apart(a, inner)
  nested_or_apart(b, inner)
  enclosing_is_smallest(a, b, a)
  enclosing_is_smallest(a, b, b)
  enclosing_is_smallest(a, b, inner)
  enclosing_is_smallest(in_a, in_b, enclosing(a, b))
}
