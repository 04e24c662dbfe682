// How the exports add samples to a named report, whose histograms stay in the order of their names.

part of latency

fn Report.add_under(edit self, name: Name, added: Histogram) fails Problem {
  proved require not @is_unnamed()

  claim succeeds == (total_of((old self).under(name)) + added.total <= Int.max_value())
  claim if succeeds { @has_gained(old self, name, added.entries) } else { self == old self }

  if names.find(@names, name) is some(at) {
    @histograms[at] = histogram.combined(@histograms[at], added)
  } else {
    at = names.place_of(@names, name)
    @names.insert(at, name)
    @histograms.insert(at, added)
  }
}

// Adds those of the names that are new, with no samples. That rebuilds the report once, where
// adding them one at a time would move all the later names for each.
fn Report.make_room_for(edit self, take wanted: List<Name>) {
  proved require not @is_unnamed()

  spec before = old self

  claim not @is_unnamed() and every name: Name {
    @has(name) == (before.has(name) or (old wanted).has(name))
      and @under(name) == before.under(name)
  }

  wanted.extend(@names)
  all_names = names.in_order(wanted)
  var histograms = List<Histogram>()
  for i, name in all_names {
    invariant histograms.size == i
    invariant every j in 0..i { histograms[j].entries == before.under(all_names[j]) }
    invariant every j in 0..@names.size {
      @histograms[j] == before.histograms[j] or (i > 0 and @names[j] <= all_names[i - 1])
    }

    var moved = histogram.empty()
    if names.find(@names, name) is some(at) { swap(edit moved, edit @histograms[at]) }
    histograms.push(moved)
  }

  self = Report { names: all_names, histograms }
}

// Making room costs about as much for each name as moving one this many times.
const moves_per_rebuild = 256

// A collector has many more names than a message does, so this works in place, and leaves the rest
// alone unless the new names would move them too often. That's why it checks every total before it
// changes any.
fn Report.combine_by_name(edit self, other: Report) fails Problem {
  proved require @is_named() and other.is_named()

  spec before = old self

  claim succeeds == before.has_room_for(other)
  claim if succeeds { @is_union_of(before, other) } else { self == before }

  var moves: i128 = 0
  for i, name in other.names {
    invariant every j in 0..i {
      total_of(@under(other.names[j])) + other.histograms[j].total <= Int.max_value()
    }

    at = names.find(@names, name) else {
      moves += @names.size - names.place_of(@names, name)
      continue
    }

    if other.histograms[i].total > Int.max_value() - @histograms[at].total { fail :total_too_large }
  }

  if moves > moves_per_rebuild * (@names.size + other.names.size) { @make_room_for(other.names) }

  spec roomy = self
  for i, name in other.names {
    invariant every each: Name {
      if any j in 0..i { other.names[j] == each } {
        @has(each) and is_sum_of(@under(each), before.under(each), other.under(each))
      } else {
        @has(each) == roomy.has(each) and @under(each) == before.under(each)
      }
    }

    @add_under(name, other.histograms[i])
  }
}
