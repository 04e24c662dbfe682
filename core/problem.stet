// Why a call was refused. A call that's refused changes nothing. A problem's position is its code,
// so a new one goes last.
pub table Problem     | message: Str {
  no_such_level       | "a level has to be from 0 to 10"
  too_many_buckets    | "there are more counts than that level has buckets"
  total_too_large     | "a histogram's total would be over 2^63 - 1"
  no_such_histogram   | "the report has no histogram at that position, or with that name"
  no_such_percentile  | "a percentile has to be from 0 to 1,000,000 parts per million"
  no_samples          | "a histogram with no samples has no percentiles"
  different_sizes     | "the reports, or a report and a list of names, have different sizes"
  allowance_too_small | "the message doesn't fit its allowance, even with one bucket per histogram"
  unknown_version     | "the message isn't in a version of the format that this library reads"
  truncated           | "the message is cut short"
  malformed           | "the message isn't one that this library could have written"
  // Only the C++ wrapper gives this one, since the exports' delays are unsigned.
  negative_delay      | "a delay can't be negative"
  bad_name            | "a name has to be 1 to 32 printable ASCII characters, with no spaces"
  other_kind          | "a report's histograms have to be all named or all unnamed"
}
