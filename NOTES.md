# Notes

## Open questions about the spec
None.

## Rules that must always hold
They hold for named and unnamed reports, for their messages and their pools, and whatever is favored.
1. No packet is lost or invented: each histogram's total survives encoding, decoding, combining, naming and pooling exactly.
2. The true percentile of the original samples is always within the range that's returned.
3. No bucket above the slow threshold is merged while a merge below it remains, in any histogram of the message, or if any choice of merges below it would make the message fit.
4. A message is never larger than its allowance. Merging stops as soon as it fits, so one that fits as it is loses nothing. It's refused only if no merging would make it fit.
5. No bytes and no arguments crash the program that calls the wrapper, nor does a negative size, and what's refused changes nothing. But the wrapper can't notice an untrue size below 2^63. The same holds through the generated latency.h, except that every size there has to be true, and combining a report with itself aborts.
6. `decode` accepts just the bytes that `encode` can write.
7. A number that's passed through the C++ wrapper means just what was written, or the call is refused or doesn't compile.
8. A sample is counted under the name that it was given, and no other, through any adding, naming, sending and combining. A name is never trimmed, cut short or dropped. In a message it costs its length plus one byte, and naming costs nothing else.
9. The same counts under the same names, with the same prefix favored, give the same message, in whatever order they were added and combined.
10. Favoring changes only which buckets are merged, and never a name, a total, or whether an allowance is too small. The prefix isn't sent. No sample of a favored histogram arrives in a wider bucket than it would with no prefix, and that outranks the order of favored merges.

## Other rules that a user would notice
Merging and messages:
- Among merges of the same width, the fastest bucket goes first, and then the earliest histogram. With a prefix, that's the order within the favored histograms, and within the others.
- A lone bucket is never widened, even to spare the slow tail or to avoid a refusal. A byte isn't worth a wider range.
- Two fast buckets can still be apart when slow ones begin to merge, if their own merge would cross the threshold.
- A message isn't padded to its allowance, and bytes after its end are refused.
- A message whose names are bad, repeated or out of order is refused as malformed.
- Messages are trusted. A flipped bit often gives another valid message, and one hostile message can stop a running total from taking any more.

Reports:
- More counts than a level has buckets are refused, even if the extra ones are zeros, or else the finest counts, passed as level 1 by mistake, would turn 20 ms into 24 s without a word.
- Of n samples in order, percentile p is the one at position ceil(n × p / 100), counting from 1, and percentile 0 is the fastest. An empty histogram has a total of 0, and asking for a percentile of it is refused.
- A report with no histograms combines with any other. One that has histograms, even empty ones, has to match in kind, and if it's unnamed, in number.
- Naming changes the report itself. One with no histograms takes an empty list, and can still become either kind.
- A prefix matches nothing in an unnamed report, so it has no pool, even for the empty prefix. Names that match but have no samples give a pool with no samples.

Odd arguments, and which one is refused:
- Asking for a bad name is refused as a bad name, and not as no such histogram. A bad prefix is refused that way whatever the report, but if a number is wrong as well, either may be the one that's refused.
- If a list of names has several faults, naming is refused for the one at the earliest position: a bad name, or a total that becomes too large there.
- A null pointer in a variable is a bad name even as a prefix. A literal `NULL` doesn't compile where no position may stand, and `nullptr` never does.
- If both an allowance and a threshold are negative, the allowance is the one that's refused.
- A size of 2^63 or more is refused before the report is looked at. If two arguments have one, either may be the one that's refused.
- A number that's too large for 64 bits counts as the largest that isn't. An `Error` that's made from a number outside 0 to 255 has the unknown code 255.
