# Reviews
The owner has since decided all that these two reviews ask. NOTES.md and README.md say what holds today.

## 2027-01-09, after favoring was added
**No bug found.** Four things are listed below for the owner to decide.

Tried, from C++ callers of a release build:
- 40,000 made-up reports at every allowance, about 650,000 messages, against a separate model written from README.md and NOTES.md. They had mixed levels, empty histograms, counts up to 2^58, the first and last slots, thresholds at a bucket's edges, and prefixes that match some names, all or none. The bytes, refusals, totals and percentiles all agreed. Where merges are passed over, the size was compared and not the bytes.
- Three damaged copies of each message, messages that are cut short or state huge sizes, and a total at its limit.
- Packed and oversized `char` arrays, a report made before `main`, one passed between threads, a call after `fork`, and linking into a shared object. A million decodes and combines, with refusals among them, leaked nothing.
- Size. All 2,047 buckets at once encode in under 10 ms. Squeezing names of 200 buckets into 16 bytes each took 0.7 s for 5,000 and 3.6 s for 20,000, with or without a prefix.

### For the owner to decide
Delays are in milliseconds and ranges in microseconds. The slow threshold is 100 ms.

1. **Should favoring ever leave a histogram coarser than it is with no prefix?** It can, where the others' merges add bytes. `eu/ranked` has samples at 33, 34, 45 and 60. Each of `casual1`, `casual2` and so on has 40 samples at 95, 40 at 97 and 1 at 99. The allowance is one byte short.

   | Casual modes | Allowance | Prefix | Bytes | Median of `eu/ranked` | The casual modes |
   |-|-|-|-|-|-|
   | 1 | 35 | none | 35 | 32,768 to 34,815 | whole |
   | 1 | 35 | `eu/ranked` | 34 | 32,768 to 49,151 | merged |
   | 7 | 119 | none | 119 | 32,768 to 34,815 | whole |
   | 7 | 119 | `eu/ranked` | 113 | 32,768 to 65,535 | whole |

   In the last row the favored histogram is down to one bucket, nothing else is merged, and 6 bytes are unused. That's the opposite of what the ticket is for. It isn't counted as a bug because the second row follows the ticket's order, and the last follows the settled rule that the shortest message is sent when merges are passed over. The ranges are still true. It's rare: with 3,000 lifelike reports, the favored histogram had fewer buckets than with no prefix in 10 of 100,607 messages.
2. **Should a favored middle outlast the others' slow tails?** This is the first question in NOTES.md, and it will be met far more often. Take the same `eu/ranked`, and `casual` with samples at 200, 210, 250 and 900, which come to 40 bytes. With `eu/ranked` favored and an allowance of 35, it arrives as one bucket, 32,768 to 65,535, while `casual` arrives whole.
3. **Should `add` ignore zeros past a level's last bucket?** Counting at level 2 in a `latency::Counts`, as `++counts[slot_of(18'000) >> 2]`, and then calling `add(counts, 2)` is refused: "there are more counts than that level has buckets". So that type works only at level 0, and the caller has to pass its first 256 counts. Nothing is lost silently.
4. **Damage still goes unnoticed,** as the owner has settled. In a 15-byte message of `eu` with those four ranked samples, 47 of the 120 single flipped bits gave a message that decodes.

## 2027-01-09, a second look
**No bug found.** Four more things are listed below for the owner to decide. The first is the nearest to a bug.

Tried, from callers of a release build, where the review above didn't look:
- 3 million calls in random series, against the raw samples: adding, combining, naming, pooling, and sending sums on again and again, with odd names and totals near the limit. Names, totals and percentiles were right, just the right calls were refused, and a refusal changed nothing. In 420,000 messages, a prefix never cost a slow bucket that was kept in a favored histogram without it.
- What's sent when merges are passed over, and not just its size. 250,000 messages of small reports, some with one bucket inside another, agreed with a model that tries every series of fast merges. Merges were passed over in 938.
- The build from before favoring. With no prefix, 112,000 messages had the same bytes, and encoding took the same time, to within 10%.
- 71 ways to pass a name, a number or counts to the wrapper, under C++20 and C++23, such as braces, ranges and classes that convert. Also five sets of compiler flags, a 16 KB stack, and each of the wrapper's allocations failing in turn, which leaked nothing.
- The C interface, from C and from C++ without exceptions, with null pointers for empty lists. The two examples that README.md gives.
- Size. Decoded messages of a million histograms took 27 to 64 times their bytes.

### For the owner to decide
1. **Should a size of -1 be refused, where it now aborts the process?** A collector that doesn't check `recv` meets this the first time that there's nothing to read:
   ```cpp
   ssize_t n = recv(socket, buffer, sizeof buffer, MSG_DONTWAIT);  // -1
   latency::Report::decode(std::span(buffer, n));
   ```
   It prints `latency: Memory` and aborts, and throws nothing. So does `add` with -1 counts. There's no warning under `-Wall -Wextra -Werror=narrowing`, since README.md's advice helps only with braces. Rule 5 says that no arguments crash the program. This isn't counted as a bug because C++ already rules out such a span, before the library is called.
2. **Should README.md warn that the C interface has none of the wrapper's checks on numbers?** It sends a program without exceptions there, and names only the aborts. Take one histogram with samples at 18, 19, 21, 24 and 250 ms. Through latency.h, an allowance of `40 - 44` gives a message of 15 bytes, a percentile of `99.9` gives 17,920 to 18,431 µs, and a delay of -3 goes in the bucket for 19 hours and up. Those are the three faults that were mended in the wrapper, and none gets a warning under `-Wall -Wextra`. Rule 7 covers only the wrapper.
3. **Will two large collectors ever be combined?** The time depends on which is added to which. With 200,000 names that begin `eu/` in one and 200,000 that begin `us/` in the other, `eu.combine(us)` took 0.04 s and `us.combine(eu)` took 25 s. With 50,000 each the slow way took 1.7 s, and with 5,000 each 0.01 s. `assign_names` took 13 s for 200,000 names in reverse order. README.md says that a new name moves the later ones, and you asked only for thousands of names.
4. **Should `NULL` be refused as a name?** `total(NULL)` returns the first histogram's total, with no warning, since C++ takes `NULL` as the number 0. NOTES.md says that a null pointer is refused as a bad name. One in a variable is, and `nullptr` doesn't compile.
