# Notes

## Open questions about the spec
- **Which percentile is "the true percentile"?** Decided: the nearest rank. Of n samples in order, percentile p is the one at position ceil(n × p / 100), counting from 1, and percentile 0 is the fastest.
- **How are two messages' histograms matched?** Decided: by position. Messages with different numbers of histograms don't combine.

## Rules that must always hold
1. No packet is lost or invented: each histogram's total survives encoding, decoding and combining exactly.
2. The true percentile of the original samples is always within the range that's returned.
3. No bucket above the slow threshold is merged while a merge below it remains, in any histogram of the message, or if any choice of merges below it would make the message fit.
4. A message is never larger than its allowance, and merging stops as soon as it fits. It's refused only if no merging would make it fit.
5. No bytes and no arguments crash the program that calls the library, and what's refused changes nothing. The one exception is combining a report with itself through the generated latency.h, which aborts.
6. `decode` accepts just the bytes that `encode` can write.
7. A number that's passed through the C++ wrapper means just what was written, or the call is refused or doesn't compile.

## Other rules that a user would notice
- Among merges of the same width, the fastest bucket goes first, and then the earliest histogram.
- A number that's too large for 64 bits counts as the largest that isn't. An `Error` that's made from a number outside 0 to 255 has the unknown code 255.
- If both an allowance and a threshold are negative, the allowance is the one that's refused.
- A message may be under its allowance. It isn't padded, and bytes after its end are refused.
- A report with no histograms combines with any other. One that has histograms, even empty ones, has to match in number.
- Asking for a percentile of an empty histogram is refused. Its total is 0.

The owner has settled these:
- A merge makes the smallest bucket that holds its parts, and a lone bucket is never widened, even to spare the slow tail or to avoid a refusal. A byte isn't worth a wider range.
- A merge that crosses the threshold is slow. So fast buckets can be left apart when slow ones begin to merge.
- Where fast merges fit only if some are passed over, the shortest such message is sent, even if a longer one would fit.
- Messages are trusted, and the transport catches damage. A flipped bit often gives another valid message, and one hostile message can stop a running total from taking any more.
