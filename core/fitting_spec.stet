// The terms in which the claims about fitting are stated.

part of fitting

// ## What merging has kept, and what it has left to merge

// Whether the histograms that are sent are the originals, or coarser.
pub spec fn is_honest(sent: [Histogram], originals: [Histogram]) -> Bool {
  sent.size == originals.size
    and every i in 0..sent.size { is_coarsening(sent[i].entries, originals[i].entries) }
}

// Whether each bucket is an original one, or the smallest that contains two of them.
pub spec fn is_snug(sent: [Histogram], originals: [Histogram]) -> Bool {
  sent.size == originals.size
    and every i in 0..sent.size { merging.is_snug(sent[i].entries, originals[i].entries) }
}

// Whether every slow bucket is as it was.
pub spec fn keeps_slow_buckets(sent: [Histogram], originals: [Histogram], threshold: u64) -> Bool {
  sent.size == originals.size and every i in 0..sent.size {
    slow_entries(sent[i].entries, threshold) == slow_entries(originals[i].entries, threshold)
  }
}

// Whether every favored histogram is as it was.
pub spec fn keeps_favored(sent: [Histogram], originals: [Histogram], favored: [Bool]) -> Bool {
  sent.size == originals.size and every i in 0..sent.size {
    if is_favored(favored, i) { sent[i] == originals[i] }
  }
}

// Whether every slow bucket of a favored histogram is as it was.
pub spec fn keeps_favored_tails(
  sent: [Histogram],
  originals: [Histogram],
  favored: [Bool],
  threshold: u64,
) -> Bool {
  sent.size == originals.size and every i in 0..sent.size {
    if is_favored(favored, i) {
      slow_entries(sent[i].entries, threshold) == slow_entries(originals[i].entries, threshold)
    }
  }
}

pub spec fn others_have_no_fast_merge(sent: [Histogram], favored: [Bool], threshold: u64) -> Bool {
  every i in 0..sent.size {
    is_favored(favored, i) or has_no_fast_merge(sent[i].entries, threshold)
  }
}

pub spec fn others_have_no_merge(sent: [Histogram], favored: [Bool]) -> Bool {
  every i in 0..sent.size { is_favored(favored, i) or sent[i].entries.size <= 1 }
}

// ## Choices of fast merges

// Whether each histogram is the original after some choice of fast merges.
pub spec fn is_by_fast_merges(sent: [Histogram], originals: [Histogram], threshold: u64) -> Bool {
  sent.size == originals.size and every i in 0..sent.size {
    shortest.is_by_fast_merges(sent[i].entries, originals[i].entries, threshold)
  }
}

// Whether there's any choice of fast merges after which the message would fit.
pub spec fn fast_merges_are_enough(originals: [Histogram], allowance: u64, threshold: u64) -> Bool {
  opaque

  any other: List<Histogram> {
    is_by_fast_merges(other, originals, threshold) and wire.unnamed_bytes(other).size <= allowance
  }
}

// The same, with no merge in a favored histogram.
pub spec fn others_fast_merges_are_enough(
  originals: [Histogram],
  favored: [Bool],
  allowance: u64,
  threshold: u64,
) -> Bool {
  opaque

  any other: List<Histogram> {
    is_by_fast_merges(other, originals, threshold)
      and keeps_favored(other, originals, favored)
      and wire.unnamed_bytes(other).size <= allowance
  }
}

// ## Which message is sent

// Whether merges were made in their order, and the message was too large at every earlier step.
pub spec fn is_first_fit(
  sent: [Histogram],
  originals: [Histogram],
  favored: [Bool],
  allowance: u64,
  threshold: u64,
) -> Bool {
  opaque

  any steps: i128 {
    steps >= 1
      and is_after_steps(sent, originals, favored, steps, threshold)
      and are_all_too_few(steps, originals, favored, allowance, threshold)
  }
}

// Whether merges were passed over: these are a choice of fast merges, where making them in their
// order never fits. It spares the favored histograms, unless their merges in order never fit
// either.
pub spec fn passes_merges_over(
  sent: [Histogram],
  originals: [Histogram],
  favored: [Bool],
  allowance: u64,
  threshold: u64,
) -> Bool {
  rounds = if keeps_favored(sent, originals, favored) { 1 } else { 2 }
  is_by_fast_merges(sent, originals, threshold)
    and are_all_too_few(
      rounds * round_sweeps * originals.size + 1,
      originals,
      favored,
      allowance,
      threshold,
    )
}

// Whether the rounds would put a favored sample in a wider bucket than favoring nothing does.
pub spec fn backfires(
  originals: [Histogram],
  favored: [Bool],
  allowance: u64,
  threshold: u64,
) -> Bool {
  fit_once(originals, favored, allowance, threshold) is some(sent)
    and fit_once(originals, [], allowance, threshold) is some(plain)
    and any i in 0..originals.size {
      is_favored(favored, i)
        and sent[i] != originals[i]
        and not histogram.is_no_wider(sent[i].entries, plain[i].entries)
    }
}

// ## How far the rounds have gone

// Whether these are the originals with the merges of that many steps made, and no others.
spec fn is_after_steps(
  sent: [Histogram],
  originals: [Histogram],
  favored: [Bool],
  steps: Int,
  threshold: u64,
) -> Bool {
  round_steps = round_sweeps * originals.size
  is_honest(sent, originals)
    and is_snug(sent, originals)
    and (every i in 0..sent.size {
      turns = turns_taken(sweeps_of(i, sent.size, steps), is_favored(favored, i))
      merging.is_after_turns(sent[i].entries, originals[i].entries, turns, threshold)
    })
    and (if steps <= round_steps { keeps_favored(sent, originals, favored) })
    and (if steps >= round_steps { others_have_no_fast_merge(sent, favored, threshold) })
    and (if steps <= 2 * round_steps { keeps_slow_buckets(sent, originals, threshold) })
    and (if steps >= 2 * round_steps {
      every each in sent { has_no_fast_merge(each.entries, threshold) }
    })
    and (if steps <= 3 * round_steps { keeps_favored_tails(sent, originals, favored, threshold) })
    and (if steps >= 3 * round_steps { others_have_no_merge(sent, favored) })
}

// Whether this sweep has visited the histograms before this position, and none of the others.
spec fn is_at_sweep(
  sent: [Histogram],
  originals: [Histogram],
  favored: [Bool],
  sweep: Int,
  position: Int,
  threshold: u64,
) -> Bool {
  sent.size == originals.size and every i in 0..sent.size {
    turns = turns_taken(if i < position { sweep + 1 } else { sweep }, is_favored(favored, i))
    merging.is_merged_for(sent[i].entries, originals[i].entries, turns, threshold)
      and if turns == 0 { sent[i] == originals[i] }
  }
}

// How many turns a histogram has taken after this many sweeps. It skips every second round, and a
// favored one skips the first.
spec fn turns_taken(sweeps: Int, is_favored: Bool) -> Int {
  since = if is_favored { sweeps - round_sweeps } else { sweeps }
  min(max(since, 0), round_sweeps) + min(max(since - 2 * round_sweeps, 0), round_sweeps)
}

// How many sweeps have visited a histogram, if steps are dealt out to them all like cards.
spec fn sweeps_of(position: Int, histograms: Int, steps: Int) -> Int {
  opaque

  require histograms >= 1

  steps / histograms + if position < steps % histograms { 1 } else { 0 }
}

// Whether the message is too large after each number of steps that's under `end`.
spec fn are_all_too_few(
  end: Int,
  originals: [Histogram],
  favored: [Bool],
  allowance: u64,
  threshold: u64,
) -> Bool {
  every steps in 0..end { is_too_few(steps, originals, favored, allowance, threshold) }
}

spec fn is_too_few(
  steps: Int,
  originals: [Histogram],
  favored: [Bool],
  allowance: u64,
  threshold: u64,
) -> Bool {
  opaque

  any finer: List<Histogram> {
    is_after_steps(finer, originals, favored, steps, threshold)
      and wire.unnamed_bytes(finer).size > allowance
  }
}
