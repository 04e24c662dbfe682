// The lemmas for the claims about fitting.

part of fitting

proof fn originals_are_at_the_start(originals: [Histogram], favored: [Bool], threshold: u64) {
  claim is_at_sweep(originals, originals, favored, 0, 0, threshold)
}

proof fn steps_are_dealt_out(i: Int, histograms: Int, sweep: Int, position: Int) {
  require 0 <= i < histograms and 0 <= position <= histograms and sweep >= 0

  claim sweeps_of(i, histograms, sweep * histograms + position)
    == if i < position { sweep + 1 } else { sweep }
}

proof fn sweeps_are_steps(
  sent: [Histogram],
  originals: [Histogram],
  favored: [Bool],
  sweep: Int,
  position: Int,
  threshold: u64,
) {
  require sweep >= 0 and 0 <= position <= originals.size
  require is_at_sweep(sent, originals, favored, sweep, position, threshold)

  spec steps = sweep * originals.size + position
  spec round_steps = round_sweeps * originals.size

  claim is_after_steps(sent, originals, favored, steps, threshold)
  claim if sweep >= 4 * round_sweeps {
    every each in sent { each.entries.size <= 1 }
  }

  prove every i in 0..sent.size {
    sweeps = sweeps_of(i, sent.size, steps)
    turns = turns_taken(sweeps, is_favored(favored, i))
    merging.is_merged_for(sent[i].entries, originals[i].entries, turns, threshold)
      and (if turns == 0 { sent[i] == originals[i] })
      and (if turns >= fast_turns { has_no_fast_merge(sent[i].entries, threshold) })
      and (if turns >= all_turns { sent[i].entries.size <= 1 })
      and (if steps <= round_steps { sweeps <= round_sweeps })
      and (if steps <= 2 * round_steps { sweeps <= 2 * round_sweeps })
      and (if steps <= 3 * round_steps { sweeps <= 3 * round_sweeps })
      and (if steps >= round_steps { sweeps >= round_sweeps })
      and (if steps >= 2 * round_steps { sweeps >= 2 * round_sweeps })
      and (if steps >= 3 * round_steps { sweeps >= 3 * round_sweeps })
      and sweeps >= sweep
  } by {
    spec taken = turns_taken(sweeps_of(i, sent.size, steps), is_favored(favored, i))

    // Dealing out this many steps gives each histogram the sweeps that `is_at_sweep` says it had.
    steps_are_dealt_out(i, sent.size, sweep, position)
    merging.what_turns_leave(sent[i].entries, originals[i].entries, taken, threshold)
  }
}

// The message stays too large through a sweep whose turn no bucket has, or just a single slot.
proof fn idle_steps_are_too_few(
  sent: [Histogram],
  originals: [Histogram],
  favored: [Bool],
  sweep: Size,
  allowance: u64,
  threshold: u64,
) {
  require is_at_sweep(sent, originals, favored, sweep, 0, threshold) and sent.size <= 1 << 48
  require wire.unnamed_bytes(sent).size > allowance
  require are_all_too_few(sweep * sent.size + 1, originals, favored, allowance, threshold)
  require every i in 0..sent.size {
    taken = turns_taken(sweep, is_favored(favored, i))
    taken == turns_taken(sweep + 1, is_favored(favored, i)) or every bucket: buckets.Bucket {
      merging.turn_of(bucket, threshold) != taken or bucket.level == 0
    }
  }

  claim is_at_sweep(sent, originals, favored, sweep + 1, 0, threshold)
  claim are_all_too_few((sweep + 1) * sent.size + 1, originals, favored, allowance, threshold)

  prove every i in 0..sent.size {
    turns = turns_taken(sweep + 1, is_favored(favored, i))
    merging.is_merged_for(sent[i].entries, originals[i].entries, turns, threshold)
  } by {
    spec taken = turns_taken(sweep, is_favored(favored, i))
    if taken != turns_taken(sweep + 1, is_favored(favored, i)) {
      merging.idle_turn(sent[i].entries, originals[i].entries, taken, threshold)
    }
  }

  prove every steps in sweep * sent.size..=(sweep + 1) * sent.size {
    is_too_few(steps, originals, favored, allowance, threshold)
  } by {
    sweeps_are_steps(sent, originals, favored, sweep, steps - sweep * sent.size, threshold)
  }
}

// It does through any sweeps that every histogram skips, too.
proof fn skipped_steps_are_too_few(
  sent: [Histogram],
  originals: [Histogram],
  favored: [Bool],
  from: Size,
  end: Size,
  allowance: u64,
  threshold: u64,
) {
  require is_at_sweep(sent, originals, favored, from, 0, threshold) and sent.size <= 1 << 48
  require wire.unnamed_bytes(sent).size > allowance
  require are_all_too_few(from * sent.size + 1, originals, favored, allowance, threshold)
  require from <= end and every i in 0..sent.size {
    turns_taken(from, is_favored(favored, i)) == turns_taken(end, is_favored(favored, i))
  }

  decreases end - from

  claim is_at_sweep(sent, originals, favored, end, 0, threshold)
  claim are_all_too_few(end * sent.size + 1, originals, favored, allowance, threshold)

  if from < end {
    idle_steps_are_too_few(sent, originals, favored, from, allowance, threshold)
    skipped_steps_are_too_few(sent, originals, favored, from + 1, end, allowance, threshold)
  }
}

// No way of merging makes a smaller message than going all the way does.
pub proof fn no_merging_is_smaller(sent: [Histogram], originals: [Histogram]) {
  require is_honest(sent, originals) and is_snug(sent, originals)

  claim wire.unnamed_bytes(sent).size >= wire.size_with_one_bucket_each(originals)
  claim if every each in sent { each.entries.size <= 1 } {
    wire.unnamed_bytes(sent).size == wire.size_with_one_bucket_each(originals)
  }

  prove every i in 0..sent.size {
    histogram.cover_of(sent[i].entries) == histogram.cover_of(originals[i].entries)
  } by {
    merging.merging_keeps_the_cover(sent[i].entries, originals[i].entries)
  }

  wire.one_bucket_each_is_smallest(sent, originals)
}
