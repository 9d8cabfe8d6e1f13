# Notes

## Rules that must always hold
1. **Checksums.** However sure a gateway is, a block is accepted only when its decoded bytes pass their checksum.
2. **Parity.** Every bit of parity that the server has received counts with exactly its weight in every later attempt at that block, so a bit of weight 0 never sways what's decoded. No restart loses an unfinished upload or any of its parity, even if it changes the least start. The one exception is an upload that's forgotten after 30 days, when its place is needed.
3. **Starts.** A crew whose recent blocks all decoded on the first try is never told to start with more, however the least start changes. After a block that decodes on the first try, its start is at most the slices in that packet, or 9 if that's more. Except as that requires, learning never brings a start down below the least start.
4. **A little more.** When a block fails, the crew is asked for only a little more parity, and not for the whole block again. It's asked for the slices that follow those that came in turn.
5. **The right file.** A delivered file is exactly the file that the crew sent.
6. **No lost file.** Once any version of the server has told a crew that its file has arrived, that file is never lost, and is delivered.
7. **Waiting files.** The size of the files waiting for delivery never stops an upload while the data folder has room.
8. **Tags.** The sample radio never acts on a reply to another crew's sample radio, unless their numbers differ by a multiple of 256.

## Other rules
- Crews don't sign in. The port stays on the gateways' network.
- The packets are as README.md gives them. Each datagram is one radio packet, with its bits as they were heard. A gateway may grade a request, by giving each bit a weight from 0 to 7.
- Every bit of a plain packet weighs 4, and so does every bit that was saved before packets were graded. Both kinds may be mixed, even within one block.
- A packet has faded if the weights of its parity average less than 1. It still votes, counts as an attempt, takes or keeps its upload's place, and decides which slice comes next.
- A packet that arrives twice votes twice, errors and all.
- A file's blocks are taken in order. Parity for any other block is ignored, and the reply says which is wanted.
- Slices that don't begin where the server asked are used in decoding, but don't change what's asked for next. So they may be asked for again.
- What a block took is the greater of two counts: the slices that came in turn, and the different slices that arrived, which are 24 at most. Both leave out faded packets, unless the block decodes from its first packet. Slices that were saved before the second count was kept are only in the first.
- A block that has failed is asked for an eighth of the slices that came in turn, faded or not, and for 1 at least. Once it has had a faded packet, it's asked for its crew's current start or the least start, whichever is more, less what it has taken, if that's more. It's never asked for more than 7.
- A refusal isn't remembered. A radio that misses one and asks again is told to send the file from its start.
- A packet is dropped with its parity, and gets no reply, if its header is beyond repair or its size is wrong. Nor does it get one if it can't be saved.
- The server never gives up on a block. The sample radio stops after 60 requests in a row that get it no further. Parity that it lost in a fade gets it no further, unless the block is accepted.
- A file is refused as packed wrongly if anything follows its contents but zeros to the end of that block. One that the first version acknowledged is delivered however it was padded, under the digest of all that was sent.
- The least start is `--least-start`, from 9 to 24, and 9 by default. Any other value stops the server before it listens. It isn't saved.
- A new crew starts with 12 slices or the least start, whichever is more. A known crew whose start is lower goes up to the least start at once, unless its latest accepted block decoded on the first try. That crew's start doesn't rise until one of its blocks is accepted after a failure.
- A start is saved only when a block is accepted, and is learned from the start as the option has left it, even if the radio was asked for that block under another least start.
- After a block that took more than one try, the start rises halfway to what that block took, up to 24. It rises from the least start if that's more, whatever the crew's earlier blocks did.
- A file may have 4 MiB. Its name is 1 to 128 bytes of UTF-8, with no slash, backslash, control character, line or paragraph separator or mark that changes the direction of text, nothing from U+10FE80 to U+10FEFF, and no dot at the start.
- A crew may have 100 unfinished uploads, and the server 2,000. An upload takes its place with its first parity, so asking what to send reserves nothing.
- If a new upload finds no place, the one that has gone longest without parity is forgotten, provided that's 30 days or more by the server's clock. If its crew comes back, the file starts over.
- A file is acknowledged whether or not its crew's folder can be written, and there's no limit on how many may wait.
- A crew's folder can't be a link to somewhere outside `--out`, so its files wait until the link is removed. `--out` itself may be a link.
- A file that can't be written to its folder is logged, and tried again once a minute. A crash just after writing one makes the server write it again, under the same name.
- Blocks, parity and receipts are in Stet's tables on disk, which the store reads for itself.
- Names in the output folder that begin with a dot are unfinished writes.
