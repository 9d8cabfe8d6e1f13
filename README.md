# Extra Parity on Request

This is a UDP server that receives survey files from timber crews' radios, and delivers them to a folder at the office. The forest garbles bits in almost every packet, and airtime is scarce. So the server keeps each damaged packet, and asks for just enough more to repair it.

## How it works
A radio cuts its file into *blocks*, and gives each a checksum. It then encodes a block as three times as many bits, called *parity*, each of which mixes one of the block's bits with those before it. The parity is dealt into 24 *slices*. Eight slices are the size of the block, nine can correct an error, and each further one corrects more.

The radio sends only some of the slices at first, and how many is its crew's *start*. A *gateway* hears the packet and passes it to the server, and may *grade* it by giving each bit a *weight*, which says how clearly it was heard. The server decodes all that it has heard of the block, with the Viterbi algorithm. If the checksum passes, the block is *accepted*. If it fails, the server asks for a few more slices, and tries again with them all.

The server learns each crew's start from what its blocks *took*, which is how many slices they needed. A start rises when a block needs more, and comes down when several in a row decode on the first try.

## Trying it
The project includes a sample radio, which flips bits in both directions as the forest would. With `stet` installed, run this from the project's top. The first build takes a minute or two.

    stet build && stet build src/radio
    tmp/main --listen 127.0.0.1:7700 --out tmp/surveys --data tmp/data &
    seq 10000 > tmp/plot.csv && sleep 1
    tmp/radio --to 127.0.0.1:7700 --crew 7 --noise 0.03 tmp/plot.csv
    sleep 1 && cmp tmp/plot.csv tmp/surveys/crew-7/plot.29e184ac2b9d7fd2.csv
    kill $!

The server gives some [warnings](#warnings-on-the-first-run), which are harmless here. The radio flips 3% of the bits, and prints this:

    plot.csv was received: 130 blocks in 183 packets and 1993 slices, starting with 12 at first and 14 by the end

`cmp` prints nothing, because the delivered file is the one that was sent. The server remembers that file, so remove tmp/data before you run the example again.

The radio has these options too:
- `--graded` makes it play a grading gateway as well. Its requests cross bell-curve noise that flips the share of bits given by `--noise`, and each bit is weighted by how it was heard. With no noise, every weight is 7. Replies are never graded.
- `--fades CHANCE`, from 0 to 1, is the chance that a packet's parity is lost altogether, while its header fares as usual. Lost bits are random, and weigh 0 if they're graded.
- `--seed N` chooses which bits are flipped, and `--wait TIME` is how long it waits for each reply.

It exits with 0 once the file has arrived, and with 2 for a bad option. It exits with 1, and says why, if the file can't be sent, the server refuses it or nothing is getting through.

## Running the server
| Option | What it is |
|-|-|
| `--listen HOST:PORT` | This is where the gateways send packets. |
| `--out FOLDER` | Finished files are delivered here. |
| `--data FOLDER` | This holds unfinished uploads, files that have yet to be delivered and what has been learned, so they all outlast a restart. It's `data` by default. |
| `--least-start SLICES` | This raises starts for [wet weather](#wet-weather). |

**Crews don't sign in, so keep the port on the gateways' network.** Whoever can reach it can upload as any crew, disturb an upload, or shut out new uploads for 30 days with 2,000 small packets.

**That network must carry datagrams of 4,896 bytes** if the gateways grade packets. That's more than one Ethernet frame holds, so it has to pass IP fragments or larger frames.

### Delivered files
A file appears in its crew's folder just after the last reply, as in `crew-7/plot.29e184ac2b9d7fd2.csv`. Its name includes a digest of the file, so a new version doesn't replace an old one. Names that begin with a dot are unfinished writes.

A crew is told that its file has arrived once the file is safe in the data folder's *outbox*. If the crew's folder can't be written, the file waits there, and the server logs "couldn't deliver a file" and tries again once a minute. Any number of files may wait. A crew's folder can't be a link to somewhere outside `--out`, so its files wait until such a link is removed. `--out` itself may be a link.

**A delivered file that's deleted doesn't come back.** If the crew sends it again with the same name and contents, they're told that it has arrived, and nothing appears in the folder. The server can't tell that from a radio that missed its last reply. To send it again, the crew should rename the file.

### Warnings on the first run
Both name an environment variable, and neither stops the server.
- **`DATA_THERE`.** The server found no data, so it began with none. That's right the first time, but later it would mean a mistyped `--data` or a disk that isn't mounted. So set `DATA_THERE=1` from the second run on, and the server will refuse to start if its data is missing.
- **`BACKUP_SENT`.** The server knows of no backup of its data folder, and says so on every run. `stet deploy backup` writes a program, out/backup, that copies the data while the server runs. Set `BACKUP_SENT` to the folder where `out/backup send` leaves its receipt, or to `none` if the data needs no backup.

### Exit codes
| Code | Why the server stopped |
|-:|-|
| 0 | It was told to, by SIGTERM or Ctrl-C. |
| 2 | An option or a setting is wrong, or `DATA_THERE` is set and the data is missing. |
| 3 | Another server is using the data folder. That one carries on. |
| 4 | The data is damaged. Leave its files as they are, and restore a backup. |
| 1 | Something else failed, such as making the `--out` folder. The log says what. |

Stet's runtime adds 101 for a panic outside any request, 102 for running out of memory, and 143 for a stop that interrupted a write.

### Memory and disk
The server needs 64 MB of memory. That covers 20,000 files waiting in the outbox, whatever their sizes, and each one beyond that needs up to 1 KB more. Their contents stay in the data folder, and are read 16 KiB at a time for delivery. Unfinished uploads are there too, and may come to 9 GB before the store's own overhead. While large files are being delivered, a reply may take a tenth of a second.

### Upgrading
Every earlier version's data opens, but back the folder up first, since that version may not open it afterward. The earliest versions kept waiting files in memory. The first time that the server runs on their data, it moves those files to disk before it listens. So that one run needs as much memory as they did, and room in the data folder for a second copy of them. [src/upgrade/README.md](src/upgrade/README.md) has the details.

### Wet weather
The server learns that the forest has got worse only when blocks fail. When a wet week is coming, restart it with a *least start*, which is a whole number of slices from 9 to 24. Any other value stops the server before it listens. Without the option, it's 9.

    tmp/main --listen 127.0.0.1:7700 --out tmp/surveys --data tmp/data --least-start 18

- A new crew starts with 12 slices or the least start, whichever is more.
- A known crew whose start is lower goes up to the least start in one step, **unless its latest accepted block decoded on the first try,** since such a crew is never told to start with more. It keeps its start until a block fails, and goes up when that block is accepted.
- After a block that decodes on the first try, the crew's start is never more than the slices in that packet, or 9 if that's more. This outranks the least start, and is the one way that a start comes down below it. So a crew that was asked for 12 just before a restart under 18 stays at 12 if they decode at once.
- The option isn't remembered, so give it on every run for as long as it's wanted. Changing it loses no unfinished upload, and no parity.
- When it's lowered or dropped, starts come down from where they are: by one slice a block, from the fourth first-try block in a row. A crew that had no block accepted in the meantime has the start that it had before.

**In clean air, every slice beyond 9 is wasted,** so drop the option when the weather clears. This table is for new crews, whose packets aren't graded. Each count of packets is the average of 30 runs. It includes the one that asks what to send, so 4 is the fewest.

| `--least-start` | Slices a block for the example file, in clean air | Packets for a file of three blocks, with 5% of bits flipped |
|-:|-:|-:|
| 9 | 9.1 | 11.1 |
| 12 | 12 | 11.1 |
| 16 | 16 | 5.9 |
| 18 | 18 | 5.2 |
| 24 | 24 | 4.0 |

A crew that comes from clean air with a start of 9 gains less, because it isn't lifted until a block fails. Under 18, its first such file takes 12.3 packets in place of 15.7, and its second 4.6 in place of 5.8.

## Airtime
This is what the example's file of 130 blocks cost, in one run of each kind. *Plain* packets are those that aren't graded. Each cell has the slices for a block, and then its packets in parentheses.

| Bits flipped | Plain | Graded | Plain, `--fades 0.1` | Graded, `--fades 0.1` |
|-:|-:|-:|-:|-:|
| 0% | 9.1 (1.0) | 9.1 (1.0) | 21.2 (2.1) | 9.7 (1.1) |
| 1% | 11.8 (1.3) | 9.4 (1.1) | 21.2 (2.0) | 10.5 (1.3) |
| 5% | 19.3 (1.4) | 13.7 (1.4) | 26.7 (2.3) | 15.3 (1.6) |
| 10% | 29.4 (2.7) | 20.2 (1.5) | 35.8 (4.2) | 21.6 (1.7) |
| 12% | 40.2 (7.5) | 22.9 (1.7) | 51.4 (10.3) | 26.1 (2.2) |

A packet whose header is beyond repair is dropped with its parity. That happens to a fifth of plain ones at 12%, and to most beyond that. A packet that arrives twice votes twice, so at 5% a plain block whose first packet is repeated takes 20 slices in place of 18.

## The protocol
This section is all that you need to build a radio or a gateway. src/radio/link.stet is an example of a radio's side. Each datagram is one radio packet, with its bits as they were heard. Numbers are big-endian, and bits go highest first.

### Files and blocks
A file may have 4 MiB. Its name is 1 to 128 bytes of UTF-8, and doesn't begin with a dot. It can't have a slash, a backslash, a control character, a line or paragraph separator, a mark that changes the direction of text, or any character from U+10FE80 to U+10FEFF.

A file is packed as the size of its name (1 byte), the name, the size of its contents (4), the contents, and zeros up to the next multiple of 379 bytes. Any other padding is refused. Its *digest* is the first 8 bytes of the SHA-256 of all that. Each 379 bytes and their CRC-32, as zlib computes it, make a block. Blocks are numbered from 0.

### The code
Blocks, headers and replies are all encoded by one convolutional code, of constraint length 7. Add a zero byte to the message, and shift its bits in turn into a window of seven bits, which begins as zeros and has the newest bit highest. Each step makes three coded bits, one for each generator: the exclusive or of the window's bits where that generator has a 1.

So each byte makes 24 coded bits, and one goes to each slice by this table. A slice has one bit for each byte, in order, so a block's slice is 48 bytes.

| Generator, in octal | The byte's 1st bit | 2nd | 3rd | 4th | 5th | 6th | 7th | 8th |
|-|-:|-:|-:|-:|-:|-:|-:|-:|
| 133 | 0 | 18 | 11 | 19 | 1 | 12 | 9 | 16 |
| 171 | 23 | 2 | 20 | 15 | 22 | 17 | 21 | 13 |
| 165 | 3 | 14 | 4 | 5 | 10 | 6 | 7 | 8 |

Slices are sent one after another, with no bits between them, and slice 0 follows slice 23.

### Requests and replies
A request is a header, and then the slices that it names. Headers and replies get a CRC-32, and are sent as all 24 of their own slices, which makes them 72 and 60 bytes.

    header:  version = 1 (1)  tag (2)  crew (2)  digest (8)  blocks in the file (2)  block (2)  first slice (1)  slices (1)
    reply:   tag (2)  digest (8)  kind (1)  block (2)  first slice (1)  slices (1)

| Kind | The reply means |
|-|-|
| 0 | Send these slices of this block. |
| 1 | The whole file is safely on the server's disk. |
| 2 | The file has more blocks than 4 MiB needs. |
| 3 | The file's name isn't allowed, or it's packed wrongly. |
| 4 | The blocks didn't match the digest. Send the file again. |
| 5 | Too many uploads are unfinished. Try later. |

The last three fields of a reply are 0 unless its kind is 0.

A radio begins with a header whose last three fields are 0, which asks what to send, and then does what each reply says. If no reply with its tag and digest comes, it asks again in the same way. That also resumes an upload after any break.

- A file's blocks are taken in order. Parity for any but the *wanted* block is ignored, and the reply says which that is.
- A packet gets no reply if its header is beyond repair or has a field out of range, if its size doesn't fit its header, or if it can't be saved.
- A refusal isn't remembered. A radio that misses kind 3 or 4 and asks again is told to send the file from its first block.
- There are *places* for 100 unfinished uploads from each crew, and 2,000 in all. A new upload that finds none gets kind 5, unless it can take the place of one that has had no parity for 30 days.

### Tags
A reply doesn't name its crew, so a radio that can hear other crews' replies tells its own by the tag. Make the tag's first byte the crew's number modulo 256. The second counts the radio's requests from 0, and 0 follows 255. The sample radio does this, and the server accepts any tag. **Crews whose numbers differ by a multiple of 256 mustn't hear each other's replies,** or one may be told that its file has arrived when only the other's identical file has.

### Graded packets
A graded packet is a request in which the gateway has replaced every bit, header included, by four: the bit as heard, and then its *weight*, from 0 to 7. The byte F2 is a 1 of weight 7 and then a 0 of weight 2. Gateways give the natural logarithm of the odds that the bit is right, rounded, and 7 at most. Grading changes nothing that a radio sends, and replies are never graded.

A graded packet has 288 bytes, and 192 more for each slice. No plain packet has such a size, so the size alone tells them apart.

A bit votes with its weight, and decoding finds the header or the block whose agreeing bits weigh the most. Every bit of a plain packet weighs 4, and so does every bit that was saved before bits had weights. Both kinds may be mixed, even within one block.

A packet has *faded* if the weights of its parity, leaving out its header, average less than 1. It still votes, counts as an attempt, takes or keeps its upload's place, and decides which slice comes next. But it says little about the block or the forest, so it's left out of what the block took, unless the block decodes from its first packet.

## What's proved, and what's only tested
[NOTES.md](NOTES.md) has eight rules that must always hold, and the finer rules, such as exactly how many slices are asked for. `stet prove --thorough` checks the proofs, which cover every request and every least start. `stet test --thorough --scripts` runs the tests, which cover the cases that they try.

### 1. Checksums
It's proved that a block is accepted exactly when its decoded bytes pass their checksum, whatever the weights. Those bytes are what's saved, and they stay as they are until the upload ends.

It's only tested that the decoder finds the message that best fits what was heard, and that the checksum is the CRC-32 described above.

### 2. Parity
It's proved that each attempt at a block uses every packet that was saved for it since it became the wanted one. Each bit adds exactly its weight, so one of weight 0 adds nothing. Only parity for the wanted block begins or changes an upload, with one exception. An upload that has had none for 30 days may be forgotten, if a new one finds no place.

It's only tested that a bit of weight 0 doesn't sway the decoder, and that uploads and their parity outlast a power failure or a restart under another least start.

### 3. Starts
These are proved:
- A block that hasn't been tried is asked for with its crew's start.
- Once a crew's block decodes on the first try, its start doesn't rise until one of its blocks is accepted after a failure, even if the least start changes. Every other crew's start is the least start or more.
- A block that decodes on the first try leaves a start of at most the number of slices in that packet, or 9 if that's more, whatever the least start was when the packet was asked for.
- While the server runs, a start rises only when one of the crew's blocks is accepted after a failure. It falls by more than one, or below the least start, only when a block decodes from a single packet, and then not below the number of slices in that packet.
- A crew's saved start changes only when one of its blocks is accepted.

It's only tested that a start outlasts a power failure, comes down from the fourth first-try block in a row, and settles near what its forest needs. The same goes for exactly what a block took and how far a start rises, and for how `--least-start` is read.

### 4. A little more
These are proved of what the server asks for after a failed attempt:
- It asks for 7 slices at most, which is less than the size of the block.
- It asks for the slices that follow those that have come *in turn*. A packet is in turn if it begins where those ended, or at slice 0 if there are none. That holds of the fields in the reply, even if the radio only asks what to send.
- It asks for one slice, or for up to an eighth of what it has received for that block.
- After a fade, it may instead ask for enough to bring what the block has taken up to the crew's start, or to the least start if that's more. A faded packet that fails adds nothing to what the block has taken.

Exactly how many it asks for within those bounds is only tested.

### 5. The right file
It's proved that a file goes in the outbox exactly when its accepted blocks, in order, are that file as the protocol packs it, and have the digest that the radio gave. Before its last block, an upload is refused only if it has too many blocks, or if it's new and finds no place. That a file's name can't leave its folder is checked as the server runs.

It's only tested that digests and the names that are allowed are as described above, and whether a finished upload that's refused gets kind 3 or 4. That the accepted blocks are the ones that the radio sent rests on the CRC-32 and the 64-bit digest, which catch noise, but not forgery.

### 6. No lost file
It's proved that a radio is told that its file has arrived only after a file with that digest was saved in the outbox. It stays there unchanged until all of its contents have been written out in order, and safely saved. Taking it out changes nothing else that's saved, and the server never removes a delivered file.

These are only tested:
- The last step of a delivery hands each piece of the file to the disk.
- A file in the outbox does get delivered, whole and despite crashes and disk faults, to its crew's folder and under a name that no other version has. One that can't be is tried once a minute, and one that's deleted isn't delivered again.
- An earlier version's data opens, and its waiting files are delivered, however they were padded, and despite crashes and disk faults. Its bits keep their weight.

### 7. Waiting files
It's only tested that waiting files don't stop uploads. The tests try 18 MiB of them in 32 MB of memory. slow/backlog.sh, which is run by hand, tries up to 100 MiB in 64 MB.

### 8. Tags
It's proved that the sample radio begins every tag with its crew's byte, and takes an answer only from a reply with its request's tag. It reports success only after such a reply has said that the file has arrived.

It's only tested that a tag reads back as it was written, that its second byte counts the requests, and that two radios that hear each other's replies both get their files through.

### The rest is only tested
- Packets of both kinds are as described above, and requests get replies. Uploads that are mixed together agree with a plain model.
- The limits on files and places are enforced, and the right upload gives up its place.
- Links in `--out` behave as described, and a second server can't use the same data.
- The sample radio's noise, weights and fades are as described above. Graded, the example file costs at most 16 slices a block at 5%, 24 at 10%, and 15 at 1% with `--fades 0.1`.
- The largest file arrives, plain and graded, alongside twenty noisy crews on real sockets.
- Uploads that fill every place all finish in 64 MB, with half of them graded. So do twenty of 4 MiB at once, in slow/memory.sh, which takes minutes and is run by hand.

### What the proofs assume
- They're about calls that return. A request that panicked would save nothing, and get no reply.
- They assume that Stet's store and file calls work as documented. Its tables on disk, which hold blocks, parity and the record of which files have arrived, are still experimental.
- They assume that this version wrote the data, starting from none. So for a file that an earlier version acknowledged, rule 6 is only tested.
- Time is the server's clock, so setting that forward can make an upload look abandoned.
