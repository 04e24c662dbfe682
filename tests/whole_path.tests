// Follows samples from several servers to a collector, against a plain list of what was measured.

import ../latency { Labeled, Report, added_by_name, expect_true_to, few_names, named_afterward }
import ../core/percentile { PerMillion }

data Server { parts: List<Labeled>, is_older: Bool, allowance: u8, threshold: u16 }

test "a sample is counted under its own name and in its pools, and nowhere else" (
  servers: List<Server>,
  share: PerMillion,
) {
  var collector = Report.new(), arrived = List<Labeled>()
  for server in servers {
    report = if server.is_older {
      named_afterward(server.parts)
    } else {
      added_by_name(server.parts)
    }

    message = report.encode(server.allowance, server.threshold) catch _ { continue }
    collector.combine(Report.decode(message))
    arrived.extend(server.parts)
  }

  expected = few_names.sorted().filter(name => arrived.any(part => few_names[part.name] == name))
  expect collector.size() == expected.size
  for position, name in expected {
    expect collector.name_at(position) == name.bytes and collector.position_of(name) == position
    expect_true_to(collector, position, arrived.filter(it => few_names[it.name] == name), share)
  }

  for prefix in ["", "e", "eu", "eu/", "u", "z"] {
    pooled = arrived.filter(part => few_names[part.name].starts_with(prefix))
    if pooled.is_empty() {
      expect collector.pool(prefix) fails :no_such_histogram
    } else {
      expect_true_to(collector.pool(prefix), 0, pooled, share)
    }
  }
}
