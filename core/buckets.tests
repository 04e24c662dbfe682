test "slots, worked by hand" {
  expect [slot_of(0), slot_of(63), slot_of(64), slot_of(65), slot_of(66)] == [0, 63, 64, 64, 65]
  expect slot_of(20_000) == 327
  expect (lowest_delay(327), highest_delay(327)) == (19_968, 20_479)
  expect slot_of(u64.max_value()) == slot_count - 1
}

test "each slot has the delays between its ends, and is narrow" {
  for slot in 0..slot_count {
    (low, high) = (lowest_delay(slot), highest_delay(slot))
    expect slot_of(low) == slot and slot_of(high) == slot
    if slot < slot_count - 1 { expect high - low <= low / 32 }
  }
}

test "the smallest bucket that contains two others" {
  expect enclosing(around(4, 0), around(5, 0)) == Bucket { first: 4, level: 1 }
  expect enclosing(around(7, 0), around(8, 0)) == Bucket { first: 0, level: 4 }
  expect enclosing(around(32, 5), around(40, 0)) == Bucket { first: 32, level: 5 }
  expect enclosing(around(1023, 0), around(0, 0)) == Bucket { first: 0, level: top_level }
}
