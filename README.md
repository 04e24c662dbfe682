# Latency histogram messages
This library lets a C++ game server report how long its players' packets took, in very few bytes. It packs several latency histograms into one message of at most a given size, and coarsens the crowded middle before the slow tail. At the other end it combines messages of any coarseness, and gives a range for each percentile. The server does the measuring and the sending.

## Sending a report and reading it
Save this program as example.cpp, in this folder.
```cpp
#include <cstdio>
#include "latency.hpp"

int main() {
  // On the game server. Delays are in microseconds.
  latency::Counts counts{};
  for (int64_t delay : {18'000, 19'000, 21'000, 24'000, 250'000}) ++counts[latency::slot_of(delay)];

  latency::Report report;
  report.add("eu/ranked", counts);  // Call this once for each histogram.
  std::vector<uint8_t> message = report.encode(/* bytes */ 64, /* slow above */ 100'000);

  // Wherever the messages arrive.
  latency::Report all_matches;
  all_matches.combine(latency::Report::decode(message));
  latency::DelayRange p99 = all_matches.percentile("eu/ranked", /* per million */ 990'000);
  std::printf("%.1f to %.1f ms\n", p99.low / 1e3, p99.high / 1e3);
}
```
These commands build the library and the program, and run it. They need Stet and a C++20 compiler.
```sh
stet release latency.stet --lib c -o out
c++ -std=c++20 -O2 -Icpp -Iout example.cpp out/liblatency.a -pthread -o out/example
out/example
```
It prints `249.9 to 254.0 ms`, which is a range that has the true 99th percentile of 250 ms.

[cpp/match_report.cpp](cpp/match_report.cpp) is a fuller example, which builds in the same way, and [cpp/latency.hpp](cpp/latency.hpp) documents each call. A call that's refused throws `latency::Error`, and changes nothing. Read [Limits](#limits) before you ship.

## How it works
- **Buckets.** A histogram counts delays in nested buckets. There are 1,024 at the finest level, which are called slots, and each level above joins them in pairs. A slot is no wider than 1/32 of the delays in it, apart from the last, which has everything from about 19 hours up.
- **Merging.** A message that's too large for its allowance has its narrowest buckets merged first, evenly across its histograms unless some are [favored](#favoring), until it fits. A bucket is slow if it can hold a delay above the [slow threshold](#choosing-a-slow-threshold), and a merge is fast if the bucket that it makes isn't slow. Slow buckets wait until no fast merge is left, and are left alone if any choice of fast merges is enough. If the message is still too large with each histogram in the smallest bucket that holds all of it, the call is refused.
- **Combining.** Combining reports merges nothing. A fine bucket stays beside a coarse one that covers it, so one coarse message widens a range only by its own samples. The sum can be encoded and sent on.
- **Names.** Histograms are matched by their [names](#names), or by position if they have none. A pool puts together the samples of all the names that begin with a prefix.
- **Percentiles.** You ask for a percentile in parts per million, so 99.9% is `999'000`. They go by nearest rank, and a range includes both its ends.

The format of a message is at the top of [core/wire.stet](core/wire.stet).

## What's proved
The compiler proves these rules for any samples and any favored prefix, provided that the caller counts each sample where `slot_of` says. Most are stated in [proved.stet](proved.stet), a call at a time.

**Samples.** These hold after any adding, naming, sending, combining and pooling.
- Each histogram's total is exactly its number of samples.
- The true percentile is within the range that's returned, and the range is no wider than the buckets make it. `buckets` lists those buckets and their counts.
- A sample stays under the name that it was given, and no name is dropped or invented. A pool has the samples of just the names that begin with its prefix.
- Adding by name, naming, combining and pooling add up each bucket's counts, and merge none.

**Messages**
- A message is never over its allowance.
- Whatever `encode` writes can be decoded, and `decode` accepts nothing else.
- The same counts under the same names give the same message, given the same allowance, threshold and prefix.
- Names cost only their own bytes. With no prefix, a named report sends the buckets that it would send unnamed, if its allowance is larger by that cost.
- A named message never begins with the version byte of an unnamed one.

**Merging**
- If a message fits as it is, nothing is merged.
- If any choice of fast merges would make it fit, every slow bucket arrives as it was. If a slow bucket is merged, no histogram has a fast merge left.
- Each bucket that's sent is an original one, or the smallest that holds two of them.
- Merges are made in order, and stop as soon as the message fits, unless some are [passed over](#when-merges-are-passed-over). The order is the one for no prefix if that's the message that's sent.

**Favoring**
- A good prefix changes no name, no total and no refusal. If it matches every name, or none, it changes no byte.
- If any choice of fast merges in the other histograms would make the message fit, the favored ones arrive whole.
- A favored histogram arrives whole, or else with no sample in a wider bucket than it would with no prefix.
- If the favored order would break that rule, the message is the one with no prefix. In every other message:
  - Unless merges are passed over, a favored histogram is merged only when no other has a fast merge left.
  - A favored histogram's slow buckets are merged only when every other histogram is down to one bucket.

**Refusals**
- `encode` refuses only a bad prefix, or an allowance that no merging could meet. An allowance of 8 bytes, plus 13 for each histogram, plus what the names cost, is always enough.
- The other calls that take a report refuse only a bad name, or what's out of range, missing, mismatched or empty. A refusal leaves the report as it was.
- The Stet code can't panic or loop forever on any message or arguments, unless memory runs out.

The proofs have these limits.
- They cover the Stet code, and assume the claims of Stet's own libraries. They don't cover the C++ wrapper or the generated C interface.
- When merges are passed over, they say that the message fits and has only fast merges, but not how much detail it keeps. That it's the shortest such message is only tested.
- They take three definitions from the code: which delays a slot has, which slots a bucket has, and how a bucket's place is written in a message. Examples worked by hand test those.
- They take a "choice of fast merges" to be as `is_by_fast_merges` defines it, in [core/shortest.stet](core/shortest.stet). That this covers every series of single merges is only tested, against a model that tries them all on small histograms.
- To compare two messages, they number a histogram's samples in the order of its buckets. That merging keeps each sample's number is only tested, against a model that finds the narrowest bucket around it.

## What's only tested
Tests check these rules, but nothing proves them.
- A favored message is only ever replaced by one that has no slow merge.
- The finest buckets are as narrow as stated. The test tries all 1,024.
- `add` without a name merges no buckets.
- The bytes follow the written format, and a refusal names the right problem.
- The wrapper refuses fractions and negative numbers, and changes no other number's meaning. Each parameter is tried with floating-point types, and with the edges of integers of up to 128 bits.
- The wrapper refuses a negative size, wherever it takes a message, a list or a string.
- The wrapper passes a name on whole, from each kind of string, and ends an array at its first zero.
- The rest of the wrapper does what it says, and no number aborts a call on its way into Stet. The C++ tests also check totals, percentiles and the slow tail against raw samples, at every allowance for 90 made-up matches.
- Several threads may call a report's const methods at once. Four threads have to get the answers that one does, and Helgrind has to see no race.
- A collector with 5,000 names takes 100,000 messages in under 10 seconds.
- Combining or naming 200,000 histograms takes under 5 seconds, with the names in order, reversed, interleaved or shuffled.

The other figures on this page, for times, memory and the widths of ranges, were only measured by hand.

## Choosing a slow threshold
Everything below the threshold is merged as far as it can be before anything above it is touched. So a low threshold spends the bytes on the tail, and can leave none for the median. Set it no lower than the delays that you need in full detail, and try it on a real report at your real allowance.

As an example, take four histograms of 100,000 packets each. Most take 10 to 40 ms, and one in fifty is held up by as much as 470 ms more. They need 1,038 bytes unmerged. One of them has a true median of 25.1 ms and a true 99.9th percentile of 467.8 ms, and this is how it arrives in a message of 256 bytes.

| Slow threshold | Median, in ms | 99.9th percentile, in ms |
|-|-|-|
| 100 ms | 4.1 to 65.5 | 458.8 to 475.1 |
| 300 ms | 16.4 to 32.8 | 466.9 to 475.1 |
| 500 ms | 24.6 to 28.7 | 458.8 to 491.5 |
| 1,000 ms | 24.6 to 28.7 | 458.8 to 524.3 |

Going from 100 to 500 ms makes the median's range 15 times narrower, and the 99.9th percentile's only twice as wide. More bytes help too: in 512, a threshold of 100 ms gives a median of 24.6 to 28.7 ms.

## Names
A name is 1 to 32 bytes, each a printable ASCII character other than a space, and any other is refused as `latency_Problem_bad_name`. Names compare byte for byte. Pass a name or a prefix as a literal, a `std::string`, a `std::string_view`, a `char` array or a C string. In a message each name costs its length plus one byte, out of the allowance.

- `add(name, counts, level)` adds to that name's samples, and makes its histogram if it's new.
- `total`, `percentile` and `buckets` take a name or a position. Positions follow the byte order of the names, so a new name can move others.
- `name_at(position)` and `position_of(name)` turn one into the other.
- `combine(other)` keeps every name that either report has, and adds the samples of equal ones.
- `pool("eu/")` returns a report with one unnamed histogram, for all the names that begin that way. `pool("")` takes every name.
- `assign_names({"us", "eu", "us"})` names an unnamed report, such as an older server's. Positions that get the same name are added together.

`add(counts, level)` appends an unnamed histogram, and those are matched by position. A report's histograms are all named or all unnamed, and mixing them is refused as `latency_Problem_other_kind`.

## Favoring
`report.encode(64, 100'000, "eu/ranked")` favors the histograms whose names begin with that prefix. If the message is too large, merges are made in this order until it fits:
1. The others' fast merges.
2. The favored ones' fast merges.
3. The others' slow merges.
4. The favored ones' slow merges.

A prefix that matches every name, or none, gives the same bytes as no prefix, and one that's neither empty nor a good name is refused as `latency_Problem_bad_name`. The prefix isn't sent, so a receiver needs no change, and a collector that sends a sum on has to give its own.

**Favoring can't save a median when the slow tails fill the allowance,** because a favored histogram loses its crowded middle before any other loses its slow tail. In the [example above](#choosing-a-slow-threshold), with a threshold of 100 ms, the median is 4.1 to 65.5 ms whether or not its histogram is favored. Raise the threshold first. At 300 ms, favoring gives a median of 24.6 to 26.6 ms, where no prefix gives 16.4 to 32.8.

**Favoring never makes a favored histogram worse.** The others' merges can add bytes, which a favored histogram would have to make up for. If that, or [passing merges over](#when-merges-are-passed-over), would put any favored sample in a wider bucket than no prefix does, the message with no prefix is sent instead.

## When merges are passed over
A merge can add bytes, so some choice of fast merges may fit where making them in order never does. If passing over some merges keeps the favored histograms whole, or failing that the slow buckets, the shortest message that does so is sent. It can be well under the allowance. The message with no prefix still takes its place if that has a favored sample in a narrower bucket.

## Speed
Four histograms of about 200 buckets each take about 1,170 bytes unmerged. Fitting them into 256 took about 150 µs, or 390 µs with two favored. Decoding and combining that message took 2 µs, and a percentile 4 µs.

**Squeezing a large report takes time.** With about 165 buckets under each name and an allowance of 64 bytes a name, encoding took about 0.45 s for 5,000 names and about 5 s for 20,000. With 24 bytes a name it took about 0.6 s and 7 s. Favoring half the names made it take up to about twice as long. With room for everything, even the 20,000 took only 0.03 s.

A collector with 5,000 names of 200 buckets each decoded and combined 100,000 small messages in about 0.6 s. A name that's already there is found by a binary search. A new one moves those that come after it, so taking in 5,000 new names one call at a time, in the worst order, took 0.01 s, and 100,000 took 4 s. A single call is quick in any order: combining two reports of 200,000 names each, or naming 200,000 histograms, took about 0.2 s at most.

## Limits
### Counts, messages and memory
- A histogram can have up to 2^63 - 1 samples.
- If you count at level n, in `counts[slot_of(delay) >> n]`, call `add(counts, n)` with at most `1024 >> n` counts. A whole `latency::Counts` has too many for any level but 0.
- Messages have no checksum, so the transport has to catch damage.
- A receiver from before there were names reads only unnamed messages, and refuses a named one as an unknown version. So upgrade the collector first.
- A decoded message takes up to some tens of times its size in memory. Running out of memory inside the library aborts the process.

### Numbers
The wrapper takes any integer or plain enum as a number. A floating-point value doesn't compile, even if it's whole. A negative allowance is refused as too small. A negative delay or threshold is refused as `latency_Problem_negative_delay`, so be ready for `slot_of` to throw if your clocks can disagree. There are two slips that nothing can catch:
- `percentile(0, 99)` asks for 99 parts per million, even if you meant 99%.
- An unsigned number that has already wrapped is just a huge one. So subtract sizes and times in a signed type.

### Lists, strings and their sizes
Counts and messages are passed as a `std::span`, which takes no container of another type. If you build one in braces from a variable of the wrong type, GCC only warns, so compile with `-Werror=narrowing`.

A size of 2^63 or more is refused, since that's what a negative one becomes, such as the -1 of a failed `recv`. A message is then refused as `latency_Problem_malformed`, counts as `too_many_buckets`, a name or a prefix as `bad_name`, and a list of names as `different_sizes`. The wrapper can't notice an untrue size below 2^63, which can crash your program.

A literal or any other `char` array, constant or not, ends at its first zero byte, or at its own end if it has none. Every byte of a `std::string` or a `std::string_view` counts.

A null pointer in a variable is refused as a bad name. But a literal `NULL` can't be told from the number 0, so where a position may stand, as in `total(NULL)`, it means position 0.

### The C interface
A program without exceptions can use the C interface in out/latency.h, but that has none of the wrapper's checks:
- A negative allowance becomes a huge one, so `40 - 44` is no limit at all.
- A fraction is cut off, so percentile `99.9` asks for 99 parts per million, which is usually the fastest packet.
- A negative delay or threshold becomes a huge one, so a delay of -3 counts as 19 hours.
- You have to pass true sizes. A size of -1 aborts the process, and so does combining a report with itself.

In C, `add` with a name is `latency_Report_add_named`, and `encode` with a prefix is `latency_Report_encode_favoring`. You read by name through `latency_Report_position_of`.

## Files
`stet prove --thorough` checks the proofs, and `stet test --thorough --scripts` runs all the tests. Run both from this folder.

| File | What it has |
|-|-|
| SPEC.md, NOTES.md | The owner's brief, and the rules that must always hold, with those that this page leaves out |
| latency.stet | The exports, each with its claims |
| core/ | Buckets, histograms, names, adding by name, percentiles, merging, choosing fast merges, fitting an allowance, the format and the problems. A `_spec` file has the terms that claims use, a `_lemmas` file has longer proofs, and a `.tests` file tests the module beside it |
| proved.stet | The rules, stated of the original samples |
| proofs/ | What `stet prove` saved from its longer searches |
| tests/ | The Stet tests of the exports, with a file for each job |
| latency.tests | The helpers and sample reports that those tests share |
| cpp/ | The C++ wrapper and the fuller example |
| cpp/tests/ | The C++ tests, their helpers, and build.sh, by which each script builds them |
| test/hosts.sh | The script for the C++ tests of calls, rules and threads, and for both examples |
| test/numbers.sh | The script for the tests of numbers |
| test/names_and_sizes.sh | The script for the tests of names, prefixes and sizes |
| test/speed.sh | The script that times a collector, and combining and naming large reports |
| test/races.sh | The script that runs the test of threads under Helgrind, if valgrind is installed |
