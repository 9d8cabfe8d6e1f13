# Extra Parity on Request

A UDP server that receives timber survey files from weak radios. A radio sends each block with only some of its parity. If the block's checksum fails, the server keeps what it heard, asks for a little more, and decodes it all together with the Viterbi algorithm. It learns how much each crew should start with, and delivers the finished files to a folder.

## Trying it
The project includes a radio, which flips bits in both directions as the forest would.

    stet build && stet build src/radio
    tmp/main --listen 127.0.0.1:7700 --out tmp/surveys --data tmp/data &
    seq 10000 > tmp/plot.csv
    tmp/radio --to 127.0.0.1:7700 --crew 7 --noise 0.03 tmp/plot.csv
    sleep 1 && cmp tmp/plot.csv tmp/surveys/crew-7/plot.*.csv
    kill $!

Just after the last reply, the file appears as `crew-7/plot.29e184ac2b9d7fd2.csv`. Its digest is in its name, so a new version doesn't replace an old one. `--data` holds unfinished uploads and what has been learned, so both outlast a restart. There's no sign-in, so keep the port on a network that you trust.

This is what that file of 130 blocks cost, in one run at each level of noise. Eight slices are the size of a block.

| Bits flipped | Slices a block | Packets a block |
|-:|-:|-:|
| 0% | 9.1 | 1.0 |
| 1% | 11.8 | 1.3 |
| 5% | 19.3 | 1.4 |
| 10% | 29.4 | 2.9 |
| 12% | 40.8 | 7.6 |

Beyond that, most headers and replies are lost.

## The protocol
Numbers are big-endian, and bits go highest first.

**Files.** A file is packed as the size of its name (1 byte), the name, the size of its contents (4), the contents, and zeros up to a multiple of 379 bytes. Its *digest* is the first 8 bytes of the SHA-256 of all that. Each 379 bytes and their CRC-32 make a *block*.

**The code** has constraint length 7 and the generators 133, 171 and 165 in octal. A zero byte is added to each message. The 24 coded bits of each byte go into 24 *slices*, by the table in share/code.stet, so a block's slice is 48 bytes. Slices are sent one after another, and slice 0 follows slice 23.

**A request** is a header, and then the slices that it names. Headers and replies get a CRC-32, and are sent as all 24 of their own slices, which makes them 72 and 60 bytes.

    header:  version = 1 (1)  tag (2)  crew (2)  digest (8)  blocks in the file (2)  block (2)  first slice (1)  slices (1)
    reply:   tag (2)  digest (8)  kind (1)  block (2)  first slice (1)  slices (1)

| Kind | The reply means |
|-|-|
| 0 | Send these slices of this block. |
| 1 | The whole file is safely on the server's disk. |
| 2 | The file has more blocks than 4 MiB needs. |
| 3 | The file's name isn't allowed, or it's packed wrongly. |
| 4 | The blocks didn't match the digest. Send the file again. |
| 5 | Too many uploads are unfinished. Try later. |

A radio begins with a header whose last three fields are 0, which asks what to send, and then does what each reply says. If no reply with its tag comes, it asks again in the same way. That also resumes an upload after any break.

## How sure it is
**Proved:**
- A block is accepted only when its decoded bytes pass their checksum.
- Each attempt at a block decodes the sum of every packet that was heard for it. No request loses parity for a block that's still wanted, unless its upload has been silent for 30 days.
- A block that decodes on the first try never raises its crew's start, and nor does anything that another crew sends.
- After a failed attempt, the server asks for one slice, or for at most an eighth of what it has received.

**Checked on every file:** its blocks match its digest, and its name can't leave its folder.

**Only tested:**
- The decoder finds the message that best fits what was heard, and packets and files read back as they were written.
- A crew's start comes down from the fourth first-try block in a row, and settles near what its forest needs.
- Parity and starts outlast a power failure, and a file that was acknowledged is delivered whole despite crashes and disk faults.
- The limits in NOTES.md, and the largest file alongside twenty noisy crews on real sockets.
