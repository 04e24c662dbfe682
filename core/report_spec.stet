// The terms in which the exports' claims say what a report has under each name.

part of latency

pub spec fn Report.has(self, name: [u8]) -> Bool {
  any each in @names { each == name }
}

// What's counted under a name, which is nothing if the report doesn't have it.
pub spec fn Report.under(self, name: [u8]) -> [Entry] {
  claim every i in 0..@names.size {
    if @names[i] == name { result == @histograms[i].entries }
  }

  claim @has(name) or result.is_empty()

  at = @names.find_where(each => each == name) else return []
  @histograms[at].entries
}

// ## Adding and combining

// Whether this is the report from before, with these entries added under this name and no other.
pub spec fn Report.has_gained(self, before: Report, name: [u8], added: [Entry]) -> Bool {
  @has(name) and is_sum_of(@under(name), before.under(name), added) and every other: Name {
    other == name or (@has(other) == before.has(other) and @under(other) == before.under(other))
  }
}

// Whether no name's total would be too large if the two were combined.
pub spec fn Report.has_room_for(self, other: Report) -> Bool {
  every name in other.names {
    total_of(@under(name)) + total_of(other.under(name)) <= Int.max_value()
  }
}

// Whether this has just the names that either has, each with what both have under it.
pub spec fn Report.is_union_of(self, a: Report, b: Report) -> Bool {
  not @is_unnamed() and every name: Name {
    @has(name) == (a.has(name) or b.has(name))
      and is_sum_of(@under(name), a.under(name), b.under(name))
  }
}

// ## Naming and pooling

// The entries of all the positions that are given this name.
pub spec fn given_to(name: [u8], given: [[u8]], histograms: [Histogram]) -> [Entry] {
  if given.is_empty() or histograms.size != given.size { return [] }
  last = given.size - 1
  earlier = given_to(name, given[..last], histograms[..last])
  if given[last] == name { earlier + histograms[last].entries } else { earlier }
}

// Whether this has just the names that were given, each with the counts of its positions.
pub spec fn Report.is_naming_of(self, histograms: [Histogram], given: [[u8]]) -> Bool {
  not @is_unnamed() and every name: Name {
    @has(name) == (any each in given { each == name })
      and has_same_counts(@under(name), given_to(name, given, histograms))
  }
}

// The entries of the histograms before `end` whose names begin with the prefix.
pub spec fn Report.pooled(self, prefix: [u8], end: Int) -> [Entry] {
  if not 1 <= end <= @names.size { return [] }
  earlier = @pooled(prefix, end - 1)
  if @names[end - 1].starts_with(prefix) { earlier + @histograms[end - 1].entries } else { earlier }
}
