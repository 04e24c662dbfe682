// The lemmas for the claims about fitting.

part of fitting

// Whether the histograms before this position have had this turn, and the others are about to.
spec fn is_at_turn(
  sent: [Histogram],
  originals: [Histogram],
  turn: Int,
  position: Int,
  threshold: u64,
) -> Bool {
  sent.size == originals.size and every i in 0..sent.size {
    turns = if i < position { turn + 1 } else { turn }
    merging.is_merged_for(sent[i].entries, originals[i].entries, turns, threshold)
  }
}

proof fn originals_are_at_the_start(originals: [Histogram], threshold: u64) {
  claim is_at_turn(originals, originals, 0, 0, threshold)
}

proof fn turns_are_dealt_out(i: Int, histograms: Int, turn: Int, position: Int) {
  require 0 <= i < histograms and 0 <= position <= histograms and turn >= 0

  claim turns_of(i, histograms, turn * histograms + position)
    == if i < position { turn + 1 } else { turn }
}

proof fn turns_are_steps(
  sent: [Histogram],
  originals: [Histogram],
  turn: Int,
  position: Int,
  threshold: u64,
) {
  require turn >= 0 and 0 <= position <= originals.size
  require is_at_turn(sent, originals, turn, position, threshold)

  spec steps = turn * originals.size + position

  claim is_after_steps(sent, originals, steps, threshold)
  claim if turn >= all_turns {
    every each in sent { each.entries.size <= 1 }
  }

  prove every i in 0..sent.size {
    merging.is_merged_for(
      sent[i].entries,
      originals[i].entries,
      turns_of(i, sent.size, steps),
      threshold,
    )
      and (if steps <= fast_turns * originals.size { turns_of(i, sent.size, steps) <= fast_turns })
      and (if steps >= fast_turns * originals.size {
        has_no_fast_merge(sent[i].entries, threshold)
      })
      and (if turn >= all_turns { sent[i].entries.size <= 1 })
  } by {
    turns_are_dealt_out(i, sent.size, turn, position)
    merging.what_turns_leave(
      sent[i].entries,
      originals[i].entries,
      turns_of(i, sent.size, steps),
      threshold,
    )
  }
}

// The message stays too large through a turn that no bucket has.
proof fn idle_steps_are_too_few(
  sent: [Histogram],
  originals: [Histogram],
  turn: Size,
  allowance: u64,
  threshold: u64,
) {
  require is_at_turn(sent, originals, turn, 0, threshold) and sent.size <= 1 << 48
  require wire.message_bytes(sent).size > allowance
  require are_all_too_few(turn * sent.size + 1, originals, allowance, threshold)
  require every bucket: buckets.Bucket { merging.turn_of(bucket, threshold) != turn }

  claim is_at_turn(sent, originals, turn + 1, 0, threshold)
  claim are_all_too_few((turn + 1) * sent.size + 1, originals, allowance, threshold)

  prove every i in 0..sent.size {
    merging.is_merged_for(sent[i].entries, originals[i].entries, turn + 1, threshold)
  } by {
    merging.idle_turn(sent[i].entries, originals[i].entries, turn, threshold)
  }

  prove every steps in turn * sent.size..=(turn + 1) * sent.size {
    is_too_few(steps, originals, allowance, threshold)
  } by {
    turns_are_steps(sent, originals, turn, steps - turn * sent.size, threshold)
  }
}

// No way of merging makes a smaller message than going all the way does.
pub proof fn no_merging_is_smaller(sent: [Histogram], originals: [Histogram]) {
  require is_honest(sent, originals) and is_snug(sent, originals)

  claim wire.message_bytes(sent).size >= wire.size_with_one_bucket_each(originals)
  claim if every each in sent { each.entries.size <= 1 } {
    wire.message_bytes(sent).size == wire.size_with_one_bucket_each(originals)
  }

  prove every i in 0..sent.size {
    histogram.cover_of(sent[i].entries) == histogram.cover_of(originals[i].entries)
  } by {
    merging.merging_keeps_the_cover(sent[i].entries, originals[i].entries)
  }

  wire.one_bucket_each_is_smallest(sent, originals)
}
