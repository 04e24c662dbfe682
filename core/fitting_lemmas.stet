// The lemmas for the claims about fitting.

part of fitting

proof fn originals_are_after_no_steps(originals: [Histogram], threshold: u64) {
  claim is_after_steps(originals, originals, 0, threshold)

  prove every each in originals {
    merging.is_snug(each.entries, each.entries)
      and merging.is_after_turns(each.entries, each.entries, 0, threshold)
  } by {
    merging.unmerged_is_snug(each.entries)
  }
}

proof fn steps_add_up(
  later: [Histogram],
  earlier: [Histogram],
  originals: [Histogram],
  more: Int,
  fewer: Int,
  threshold: u64,
) {
  require 0 <= fewer <= more and is_after_steps(earlier, originals, fewer, threshold)
  require is_after_steps(later, earlier, more, threshold)

  claim is_after_steps(later, originals, more, threshold)

  prove every i in 0..later.size { merging.is_snug(later[i].entries, originals[i].entries) } by {
    merging.snug_twice_is_snug(later[i].entries, earlier[i].entries, originals[i].entries)
  }

  prove every i in 0..later.size {
    merging.is_after_turns(
      later[i].entries,
      originals[i].entries,
      turns_of(i, later.size, more),
      threshold,
    )
  } by {
    merging.turns_add_up(
      later[i].entries,
      earlier[i].entries,
      originals[i].entries,
      turns_of(i, later.size, more),
      turns_of(i, later.size, fewer),
      threshold,
    )
  }
}

// No way of merging makes a smaller message than going all the way does.
pub proof fn no_merging_is_smaller(sent: [Histogram], originals: [Histogram]) {
  require is_honest(sent, originals) and is_snug(sent, originals)

  claim wire.message_bytes(sent).size >= wire.size_with_one_bucket_each(originals)
  claim if every each in sent { each.entries.size <= 1 } {
    wire.message_bytes(sent).size == wire.size_with_one_bucket_each(originals)
  }

  prove every i in 0..sent.size {
    histogram.cover_of(sent[i].entries) == histogram.cover_of(originals[i].entries)
  } by {
    merging.merging_keeps_the_cover(sent[i].entries, originals[i].entries)
  }

  wire.one_bucket_each_is_smallest(sent, originals)
}
