# Notes

## Rules that must always hold
1. **Checksums.** However sure a gateway is, a block is accepted only when its decoded bytes pass their checksum.
2. **Parity.** Every bit of parity that the server has received counts with exactly its weight in every later attempt at that block, so a bit of weight 0 never sways what's decoded. No restart loses an unfinished upload or any of its parity, even if it changes the least start. The one exception is an upload that's forgotten after 30 days, when its place is needed.
3. **Starts.** A crew whose recent blocks all decoded on the first try is never told to start with more, however the least start changes. After a block that decodes on the first try, its start is at most the slices in that packet, or 9 if that's more. Except as that requires, learning never brings a start down below the least start.
4. **A little more.** When a block fails, the crew is asked for only a little more parity, and not for the whole block again. It's asked for the slices that follow those that came in turn.
5. **The right file.** A delivered file is exactly the file that the crew sent.
6. **No lost file.** Once any version of the server has told a crew that its file has arrived, that file is never lost, and is delivered.
7. **Waiting files.** The size of the files waiting for delivery never stops an upload while the data folder has room.
8. **Tags.** The sample radio never acts on a reply to another crew's sample radio, unless their numbers differ by a multiple of 256.

## Other rules
- Slices that don't come in turn are used in decoding, but don't change which slice is asked for next. So they may be asked for again.
- What a block took is the greater of two counts: the slices that came in turn, and the different slices that arrived, which are 24 at most. Slices that were saved before the second count was kept are only in the first.
- A block that has failed is asked for an eighth of the slices that came in turn, faded or not, and for 1 at least. Once it has had a faded packet, it's asked for its crew's current start or the least start, whichever is more, less what it has taken, if that's more. It's never asked for more than 7.
- A start is learned under the least start that's in force when the block is accepted, even if the radio was asked for that block under another. After a block that took more than one try, it rises halfway to what that block took, up to 24. It rises from the least start if that's more, whatever the crew's earlier blocks did.
- The server never gives up on a block. The sample radio stops after 60 requests in a row that get it no further. Parity that it lost in a fade gets it no further, unless the block is accepted.
- An upload takes its place with its first parity, so asking what to send reserves nothing. The upload that's forgotten to make room is the one that has gone longest without parity, among the crew's own if it has 100. If its crew comes back, the file starts over.
- A file that the first version acknowledged is delivered however it was padded, under the digest of all that was sent.
- A crash just after a file is delivered makes the server write it again, under the same name.
