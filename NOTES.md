# Notes

## Open questions about the spec
- **Is a merge that crosses the slow threshold "below" it?** Decided: no. A bucket is slow if it can hold a delay above the threshold, and a merge is below the threshold only if the bucket that it makes isn't slow. Otherwise a crowd of fast packets could be made to look slow. So a few buckets can be left below the threshold when slow ones begin to merge, because any bucket that held two of them would cross it. That can cost the tail some detail. With a threshold of 120 ms, 500 samples each at 80 and 110 ms, one each at 240 and 260 ms, and 15 bytes, the slow two are merged, though merging the fast ones into 66 to 131 ms would have fitted.
- **What is a merge?** Decided: it takes two buckets, and replaces all that's inside the smallest bucket that holds both. Widening a bucket any further can save a byte, but it's never done, even to spare the slow tail or to avoid a refusal. With a threshold of 100 ms, 50 samples at 20 ms, one each at 250 and 300 ms, and 10 bytes, the slow two arrive as 66 ms to 1 s. Widening the fast bucket to 16 to 33 ms would have kept them.
- **Which percentile is "the true percentile"?** Decided: the nearest rank. Of n samples in order, percentile p is the one at position ceil(n × p / 100), counting from 1, and percentile 0 is the fastest.
- **How are two messages' histograms matched?** Decided: by position. Messages with different numbers of histograms don't combine.
- **Should the C++ wrapper refuse numbers that C++ converts silently?** Decided: no. So `percentile(0, 99.9)` asks for 99 parts per million, and a negative allowance is a huge one.
- **Are messages trusted?** Decided: yes. A flipped bit often gives another valid message. One message can also stop a running total from taking any more, by claiming 2^63 - 1 samples, or by being the first and having the wrong number of histograms.

## Rules that must always hold
1. No packet is lost or invented: each histogram's total survives encoding, decoding and combining exactly.
2. The true percentile of the original samples is always within the range that's returned.
3. No bucket above the slow threshold is merged while a merge below it remains, in any histogram of the message, or if any choice of merges below it would make the message fit.
4. A message is never larger than its allowance, and merging stops as soon as it fits. It's refused only if no merging would make it fit.
5. No bytes and no numbers crash the program that calls the library. What's refused changes nothing.
6. `decode` accepts just the bytes that `encode` can write.

## Other rules that a user would notice
- Among merges of the same width, the fastest bucket goes first, and then the earliest histogram.
- Where fast merges are enough only if some are passed over, the message is the shortest that fast merges can make, even if a longer one would fit.
- A bucket that has nothing to merge with is never widened.
- A message may be under its allowance. It isn't padded, and bytes after its end are refused.
- A report with no histograms combines with any other. One that has histograms, even empty ones, has to match in number.
- Asking for a percentile of an empty histogram is refused. Its total is 0.
