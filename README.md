# Extra Parity on Request

A UDP server that receives timber survey files from weak radios. A radio sends each block with only some of its parity. If the block's checksum fails, the server keeps what it heard, asks for a little more, and decodes it all together with the Viterbi algorithm. Gateways may say how sure they are of each bit, so that a guess doesn't outvote a clear one. The server learns how much each crew should start with, and delivers the finished files to a folder.

## Trying it
The project includes a radio, which flips bits in both directions as the forest would.

    stet build && stet build src/radio
    tmp/main --listen 127.0.0.1:7700 --out tmp/surveys --data tmp/data &
    seq 10000 > tmp/plot.csv
    tmp/radio --to 127.0.0.1:7700 --crew 7 --noise 0.03 tmp/plot.csv
    sleep 1 && cmp tmp/plot.csv tmp/surveys/crew-7/plot.*.csv
    kill $!

The radio has two more options, which are independent:
- `--graded` makes it play the gateway too. Its requests cross bell-curve noise that flips the share of bits given by `--noise`, and each bit is weighted by how it was heard. With no noise, every weight is 7. Replies cross the forest as before.
- `--fades CHANCE`, from 0 to 1, is the chance that a packet's parity is lost in a fade, while its header fares as usual. Lost bits are random, and weigh 0 if they're graded.

Just after the last reply, the file appears as `crew-7/plot.29e184ac2b9d7fd2.csv`. Its digest is in its name, so a new version doesn't replace an old one. `--data` holds unfinished uploads, files that have yet to be delivered and what has been learned, so they all outlast a restart. Crews don't sign in, so keep the port on the gateways' network. Whoever can reach it can upload as any crew, disturb an upload, or take every place for 30 days with 2,000 small packets.

**A delivered file that's deleted doesn't come back.** If the crew sends it again with the same name and contents, they're told that it has arrived, and nothing appears in the folder. The server can't tell that from a radio that missed its last reply. To send it again, the crew should rename the file.

**The gateways' network must carry datagrams of 4,896 bytes** if they grade packets. That's more than one Ethernet frame holds, so it has to pass IP fragments or larger frames.

The server needs 64 MB of memory. That covers 20,000 finished files that are waiting because their folder can't be written, whatever their sizes, and each one beyond that needs up to 1 KB more. Their contents stay in the data folder, and are read 16 KiB at a time for delivery. Unfinished uploads are there too, and may come to 9 GB before the store's own overhead. While large files are being delivered, a reply may take a tenth of a second.

An earlier version's data opens, but back the folder up first, since that version can't open it afterward. The earliest versions kept waiting files in memory. The first start on their data moves those files to disk before it listens, so that one start needs as much memory as they did, and room in the data folder for a second copy of them.

This is what that file of 130 blocks cost, in one run of each kind. Each cell has the slices for a block, and then its packets in parentheses. Eight slices are the size of a block.

| Bits flipped | Plain | Graded | Plain, `--fades 0.1` | Graded, `--fades 0.1` |
|-:|-:|-:|-:|-:|
| 0% | 9.1 (1.0) | 9.1 (1.0) | 21.2 (2.1) | 9.7 (1.1) |
| 1% | 11.8 (1.3) | 9.4 (1.1) | 21.2 (2.0) | 10.5 (1.3) |
| 5% | 19.3 (1.4) | 13.7 (1.4) | 26.7 (2.3) | 15.3 (1.6) |
| 10% | 29.4 (2.7) | 20.2 (1.5) | 35.8 (4.2) | 21.6 (1.7) |
| 12% | 40.2 (7.5) | 22.9 (1.7) | 51.4 (10.3) | 26.1 (2.2) |

A packet whose header is beyond repair is dropped with its parity. That happens to a fifth of plain ones at 12%, and to most beyond that. A packet that arrives twice votes twice, so at 5% a plain block whose first packet is repeated takes 20 slices in place of 18.

## Wet weather
The server learns that the forest has got worse only when blocks fail. When a wet week is coming, restart it with a *least start*, which is a whole number of slices from 9 to 24. It's 9 by default.

    tmp/main --listen 127.0.0.1:7700 --out tmp/surveys --data tmp/data --least-start 18

- A new crew starts with 12 slices or the least start, whichever is more.
- A known crew whose start is lower goes up to the least start in one step, **unless its latest accepted block decoded on the first try,** since such a crew is never told to start with more. It keeps its start until a block fails, and goes up when that block is accepted.
- After a block that decodes on the first try, the crew's start is never more than the slices in that packet, or 9 if that's more. This outranks the least start, and is the one way that a start comes down below it. So a crew that was asked for 12 just before a restart under 18 stays at 12 if they decode at once.
- The option isn't remembered, so give it at every start for as long as it's wanted. Changing it loses no unfinished upload, and no parity.
- When it's lowered or dropped, starts come down from where they are: by one slice a block, from the fourth first-try block in a row. A crew that had no block accepted in the meantime has the start that it had before.

**In clean air, every slice beyond 9 is wasted,** so drop the option when the weather clears. These are for new crews and plain packets. The packets include the one that asks what to send, so 4 is the fewest, and are the average of 30 runs.

| `--least-start` | Slices a block for the example file, in clean air | Packets for a file of three blocks, with 5% of bits flipped |
|-:|-:|-:|
| 9 | 9.1 | 11.1 |
| 12 | 12 | 11.1 |
| 16 | 16 | 5.9 |
| 18 | 18 | 5.2 |
| 24 | 24 | 4.0 |

A crew that comes from clean air with a start of 9 gains less, because it isn't lifted until a block fails. Under 18, its first such file takes 12.3 packets in place of 15.7, and its second 4.6 in place of 5.8.

## The protocol
Numbers are big-endian, and bits go highest first.

**Files.** A file is packed as the size of its name (1 byte), the name, the size of its contents (4), the contents, and zeros up to a multiple of 379 bytes. Its *digest* is the first 8 bytes of the SHA-256 of all that. Each 379 bytes and their CRC-32 make a *block*.

**The code** has constraint length 7 and the generators 133, 171 and 165 in octal. A zero byte is added to each message. The 24 coded bits of each byte go into 24 *slices*, by the table in share/code.stet, so a block's slice is 48 bytes. Slices are sent one after another, and slice 0 follows slice 23.

**A request** is a header, and then the slices that it names. Headers and replies get a CRC-32, and are sent as all 24 of their own slices, which makes them 72 and 60 bytes.

    header:  version = 1 (1)  tag (2)  crew (2)  digest (8)  blocks in the file (2)  block (2)  first slice (1)  slices (1)
    reply:   tag (2)  digest (8)  kind (1)  block (2)  first slice (1)  slices (1)

| Kind | The reply means |
|-|-|
| 0 | Send these slices of this block. |
| 1 | The whole file is safely on the server's disk. |
| 2 | The file has more blocks than 4 MiB needs. |
| 3 | The file's name isn't allowed, or it's packed wrongly. |
| 4 | The blocks didn't match the digest. Send the file again. |
| 5 | Too many uploads are unfinished. Try later. |

A radio begins with a header whose last three fields are 0, which asks what to send, and then does what each reply says. If no reply with its tag comes, it asks again in the same way. That also resumes an upload after any break.

**Tags.** A reply doesn't name its crew, so a radio that can hear other crews' replies tells its own by the tag. Make the tag's first byte the crew's number modulo 256. The second counts the radio's requests from 0, and 0 follows 255. The sample radio does this, and the server accepts any tag. **Crews whose numbers differ by a multiple of 256 mustn't hear each other's replies,** or one may be told that its file has arrived when only the other's identical file has.

**A graded packet** is a request in which the gateway has replaced every bit, header included, by four: the bit as heard, and then its *weight*, from 0 to 7. The byte F2 is a 1 of weight 7 and then a 0 of weight 2. Gateways give the natural logarithm of the odds that the bit is right, rounded, and 7 at most. Radios send the same as ever, the version stays 1, and replies are never graded.

A graded packet has 288 bytes, and 192 more for each slice. No *plain* packet has such a size, so the size alone tells them apart. A packet whose size doesn't fit its header is dropped.

A bit votes with its weight, and decoding finds the header or the block whose agreeing bits weigh the most. Every bit of a plain packet weighs 4, and so does every bit that an earlier version saved. Both kinds may be mixed, even within one block.

**A fade.** A packet has *faded* if the weights of its parity, leaving out its header, average less than 1. It still votes, counts as an attempt, takes or keeps its upload's place, and decides which slice comes next. But it says little about the block or the forest:
- It's left out of what the block *took*, which the crew's start is learned from, unless the block decodes from its first packet.
- Each further request for that block is for the usual number of slices, or for the crew's current start less what the block has taken so far if that's more. It's still 7 at most. For this, every crew's start counts as the least start if it's lower.

## How sure it is
**Proved,** under any least start. These are rules 1 to 6 of NOTES.md. The *outbox* is where a finished file waits in the data folder until it's delivered.
1. **Checksums.** A block is accepted exactly when its decoded bytes pass their checksum, whatever the weights. Those bytes are what's saved, and they stay as they are until the upload ends.
2. **Parity.** Each attempt at a block uses every packet that was saved for it since it became the wanted one. Each bit adds exactly its weight, so one of weight 0 adds nothing. Only parity for the wanted block begins or changes an upload, with one exception. An upload that has had none for 30 days may be forgotten, if a new one finds no place.
3. **Starts.** A block that hasn't been tried is asked for with its crew's start.
   - Once a crew's block decodes on the first try, its start doesn't rise until one of its blocks is accepted after a failure, even if the least start changes. Every other crew's start is the least start or more.
   - A block that decodes on the first try leaves a start of at most the number of slices in that packet, or 9 if that's more, whatever the least start was when the packet was asked for.
   - While the server runs, a start rises only when one of the crew's blocks is accepted after a failure. It falls by more than one, or below the least start, only when a block decodes from a single packet, and then not below the number of slices in that packet.
   - A crew's saved start changes only when one of its blocks is accepted.
4. **A little more.** After a failed attempt, the server asks for 7 slices at most, which is less than the size of the block.
   - They're the slices that follow those that have come *in turn*. A packet is in turn if it begins where those ended, or at slice 0 if there are none. That holds of the fields in the reply, even if the radio only asks what to send.
   - It asks for one slice, or for up to an eighth of what it has received for that block.
   - After a fade, it may instead ask for enough to bring what the block has taken up to the crew's start, or to the least start if that's more. A faded packet that fails adds nothing to what the block has taken.
5. **The right file.** A file goes in the outbox exactly when its accepted blocks, in order, are that file as the protocol packs it, and have the digest that the radio gave. Before its last block, an upload is refused only if it has too many blocks, or if it's new and finds no place.
6. **No lost file.** A radio is told that its file has arrived only after a file with that digest was saved in the outbox. It stays there unchanged until all of its contents have been written out in order, and safely saved. Taking it out changes nothing else that's saved, and the server never removes a delivered file.

For rule 8, it's proved that the sample radio begins every tag with its crew's byte, and takes an answer only from a reply with its request's tag. It reports success only after such a reply has said that the file has arrived. That a tag reads back as it was written is only tested.

**Where the proofs stop:**
- They're about calls that return. A request that panicked would save nothing, and get no reply.
- They assume that Stet's store and file calls work as documented (its tables on disk are still experimental), and that the data was written by this server, starting from none. So rule 6 is only tested for a file that an earlier version acknowledged.
- A file is delivered a piece at a time. The last step, which hands each piece to the file on disk, is only tested.
- Time is the server's clock, so setting that forward can make an upload look abandoned.
- That the accepted blocks are the ones that the radio sent rests on the CRC-32 and the 64-bit digest. Those catch noise, but not forgery.

**Checked as it runs:** a file's name can't leave its folder.

**Only tested:**
- The decoder finds the message that best fits what was heard, and a bit of weight 0 doesn't sway it.
- Packets of both kinds, checksums and digests are as described above, and packets read back as they were written. The names that are allowed are those in NOTES.md.
- A crew's start comes down from the fourth first-try block in a row, and settles near what its forest needs. What a block took, and exactly how many more slices to ask for, are as NOTES.md says.
- `--least-start` is read as described, and any other value stops the server before it listens. A restart that changes it loses no upload or parity, and without it the starts are what they always were.
- Requests get replies, and mixed uploads agree with a plain model. Parity and starts outlast a power failure.
- A file in the outbox does get delivered, whole and despite crashes and disk faults, to its crew's folder and under a name that no other version has. One that can't be is tried once a minute.
- A delivered file that's deleted isn't delivered again, unless the crew renames it.
- An earlier version's data opens, and its waiting files are moved and delivered, however they were padded, and despite crashes and disk faults. The bits that it saved weigh 4.
- The second byte of the sample radio's tag counts its requests, and two radios that hear each other's replies both get their files through.
- The sample radio's noise, weights and fades are as described above. Graded, the example file costs at most 16 slices a block at 5%, 24 at 10%, and 15 at 1% with `--fades 0.1`.
- Whether a finished upload that's refused gets kind 3 or 4.
- The limits in NOTES.md are enforced, and the right upload gives up its place.
- The largest file arrives, plain and graded, alongside twenty noisy crews on real sockets.
- Uploads that fill every place all finish in 64 MB, with half of them graded. So do twenty of 4 MiB at once, in slow/memory.sh, which takes minutes and is run by hand.
- Waiting files don't stop uploads (rule 7). The gate tries 18 MiB of them in 32 MB. slow/backlog.sh, also run by hand, tries up to 100 MiB in 64 MB, in files of several sizes.
