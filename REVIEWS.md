# Reviews

## 2027-01-08, at 282439a
**No bug found.**

### What I tried
I ran the built server against the sample radio, and against a client written from README.md's protocol and the table of slices.
- **Starts.** The ticket's seven cases, and odd values of `--least-start`. Then 15,000 plain, graded, faded and out-of-turn packets from three crews, with restarts under other least starts. Every request for slices matched a model of NOTES.md, and all 1,133 files arrived intact.
- **Odd input.** Empty, oversized and wrongly sized datagrams, 32 awkward or forbidden names, an empty file, 4 MiB and one byte more, a packed file inside another, the same file twice, and a stranger's block in a crew's upload.
- **Restarts.** Twelve radios at up to 9% noise, with fades, while the server was killed or stopped 14 times. Both folders of earlier data opened under `--least-start 18`.
- **Load, in 64 MB.** 20,000 waiting files with the longest names, alongside eight noisy uploads of 4 MiB. All 2,000 places taken, and then a flood of the largest packets and a kill. Every file was delivered.
- **Disks.** Writes that fail and then work again, a second server on the same data, `--out` and `--data` inside each other or behind links, and `--out` removed while in use. Each data file of a small store, and one table of a large one, was cut short, altered and removed. Damage that cost data always stopped the server or was logged, and no wrong file was delivered.

I didn't try the 30 days after which an upload may be forgotten, or a real power failure.

### For the owner to decide
None of these counts as a bug, but each could hurt a user. Those that the owner has already settled, such as crews not signing in, are left out.
1. **A file that's sent again isn't delivered again.** Upload a file, delete it from the crew's folder, and upload it again. The crew is told that it has arrived, and the folder stays empty. NOTES.md says to rename it, but README.md doesn't, and the reply is the same as for a new file.
2. **The least start doesn't lift a crew that comes from clean air.** After 20 clean blocks and a restart under `--least-start 24`, the crew is still asked for 9 slices until a block fails. The ticket asks for 24, and SPEC.md forbids it. This is the open question in NOTES.md.
3. **One crew can be told to start with more after a first-try block.** A new crew is asked for 12 slices, and the server restarts under `--least-start 18`. The crew sends its 12, which decode at once, and is asked for 18 for the next block. SPEC.md's wording rules that out, but the ticket's case 4 asks for the same answer to the same packet, and NOTES.md allows it. It belongs with the open question.
4. **A crew's folder can't be a link to somewhere outside `--out`.** With `out/crew-1` a link to `../else`, the crew is told that its file has arrived, but the file waits, and the log says "access is denied". It's delivered once the link is removed. `--out` itself may be a link. Neither README.md nor NOTES.md mentions this.

### Also noticed
- README.md called it proved that a further request names the slices that follow. In a scratch copy whose replies always ask from slice 0 after a failure, all 120 claims were still proved. The program itself asks for the right slices.
- Stopping the server during a delivery logs a stack trace and "couldn't deliver". The file is delivered at the next start.

## 2027-01-08, at b725b48
**One bug found,** which only the first version's data can bring about.

### The bug: an upgrade can silently lose a file that was acknowledged
**Input.**
1. Build the first version (950ea1d), and start it with a plain file in place of `out/crew-7`.
2. As crew 7, upload `odd.csv`, which is 367 bytes of `x`. Its fields fill one block exactly. Follow them with a whole block of zeros, as a radio that always pads would, so that the upload has 2 blocks and its digest covers all 758 bytes. That version answers kind 1.
3. Stop it, remove `out/crew-7`, and start today's server on the same data.

**The right answer.** `crew-7/odd.DIGEST.csv` appears, as it does when the first version is restarted on a copy of that data. The crew was told that its file had arrived (rule 6), and README.md says that an earlier version's waiting file is moved and delivered.

**What it did.** `--out` stayed empty through two starts, the second of 65 seconds, and nothing was logged about the file. A radio that asks about it is still told kind 1, so it won't send it again. The first version no longer opens that data.

The sample radio doesn't pad like that, and every later version refuses such an upload with kind 3.

### What I tried
I used the built server, the sample radio and a client written from the protocol, on what the last review left out.
- **Upgrades.** I built five earlier versions, and opened the data that each left after a kill and after a stop, with 10 waiting files and 40 half-heard blocks. Then six stores that the three earliest had filled until uploads stopped in 64 MB, with and without kills during the first starts. Only the file above was lost.
- **The 30 days.** With the server's date shifted and all 2,000 places taken, a new upload is refused ten minutes before the limit, and let in ten minutes after. The quietest upload goes, or the crew's own if it has 100. Asking what to send neither keeps a place nor takes one. A forgotten upload of 4 MiB starts over and arrives. Setting the date back lost nothing.
- **A full data disk.** I simulated disks of 80 and 100 MB, and filled them with waiting files. Uploads stopped, and the log said why. Once the crew's folder was mended, every acknowledged file was delivered and uploads resumed, with or without a restart.
- **Folders in use.** With `--data` moved, removed or replaced, no further file is acknowledged, and the log says why. With a crew's folder moved away every 10 ms, all 200 files arrived. I also tried 24 spellings of `--out` and `--data`, and IPv6.
- **A bad network.** 32 radios, two to a file, went through a relay that drops, repeats, delays and reorders datagrams. Each file was delivered once, intact.
- **Names and sources.** Every Unicode character in a name, in 35,903 delivered files. The radio reading a link, a pipe, a folder and a file that had been delivered.
- **Delay.** With 20,000 files blocked and 20 radios busy, another crew's file appeared within about a tenth of a second.

I didn't try a real power failure, or listening on every interface.

### For the owner to decide
The last review's four still stand.

5. **A reply doesn't say which crew it's for.** That matters if radios can hear each other's replies, as they did through a relay that passed every reply to all of them. Crew 31 asked again about a file that it had delivered, just as crew 32 began one with the same name and contents. Both used tag 0, as the sample radio always does at first. Crew 32's radio took crew 31's reply, printed "the server already had it" and succeeded, but nothing reached `crew-32`. It takes identical files, such as an empty report, and README.md doesn't say that a gateway must keep replies apart.

### Also noticed
- Names are also refused for the private-use characters U+10FE80 to U+10FEFF, which NOTES.md doesn't list.
