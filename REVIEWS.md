# Reviews

## 2027-01-09, after favoring was added
**No bug found.** Four things are listed below for the owner to decide.

Tried, from C++ callers of a release build:
- 40,000 made-up reports at every allowance, about 650,000 messages, against a separate model written from README.md and NOTES.md. They had mixed levels, empty histograms, counts up to 2^58, the first and last slots, thresholds at a bucket's edges, and prefixes that match some names, all or none. The bytes, refusals, totals and percentiles all agreed. Where merges are passed over, the size was compared and not the bytes.
- Three damaged copies of each message, messages that are cut short or state huge sizes, and a total at its limit.
- Packed and oversized `char` arrays, a report made before `main`, one passed between threads, a call after `fork`, and linking into a shared object. A million decodes and combines, with refusals among them, leaked nothing.
- Size. All 2,047 buckets at once encode in under 10 ms. Squeezing names of 200 buckets into 16 bytes each took 0.7 s for 5,000 and 3.6 s for 20,000, with or without a prefix.

### For the owner to decide
Delays are in milliseconds and ranges in microseconds. The slow threshold is 100 ms.

1. **Should favoring ever leave a histogram coarser than it is with no prefix?** It can, where the others' merges add bytes. `eu/ranked` has samples at 33, 34, 45 and 60. Each of `casual1`, `casual2` and so on has 40 samples at 95, 40 at 97 and 1 at 99. The allowance is one byte short.

   | Casual modes | Allowance | Prefix | Bytes | Median of `eu/ranked` | The casual modes |
   |-|-|-|-|-|-|
   | 1 | 35 | none | 35 | 32,768 to 34,815 | whole |
   | 1 | 35 | `eu/ranked` | 34 | 32,768 to 49,151 | merged |
   | 7 | 119 | none | 119 | 32,768 to 34,815 | whole |
   | 7 | 119 | `eu/ranked` | 113 | 32,768 to 65,535 | whole |

   In the last row the favored histogram is down to one bucket, nothing else is merged, and 6 bytes are unused. That's the opposite of what the ticket is for. It isn't counted as a bug because the second row follows the ticket's order, and the last follows the settled rule that the shortest message is sent when merges are passed over. The ranges are still true. It's rare: with 3,000 lifelike reports, the favored histogram had fewer buckets than with no prefix in 10 of 100,607 messages.
2. **Should a favored middle outlast the others' slow tails?** This is the first question in NOTES.md, and it will be met far more often. Take the same `eu/ranked`, and `casual` with samples at 200, 210, 250 and 900, which come to 40 bytes. With `eu/ranked` favored and an allowance of 35, it arrives as one bucket, 32,768 to 65,535, while `casual` arrives whole.
3. **Should `add` ignore zeros past a level's last bucket?** Counting at level 2 in a `latency::Counts`, as `++counts[slot_of(18'000) >> 2]`, and then calling `add(counts, 2)` is refused: "there are more counts than that level has buckets". So that type works only at level 0, and the caller has to pass its first 256 counts. Nothing is lost silently.
4. **Damage still goes unnoticed,** as the owner has settled. In a 15-byte message of `eu` with those four ranked samples, 47 of the 120 single flipped bits gave a message that decodes.
