# Reviews

## 2027-01-08, at 282439a
**No bug found.**

### What I tried
I ran the built server against the sample radio, and against a client written from README.md's protocol and the table of slices.
- **Starts.** The ticket's seven cases, and odd values of `--least-start`. Then 15,000 plain, graded, faded and out-of-turn packets from three crews, with restarts under other least starts. Every request for slices matched a model of NOTES.md, and all 1,133 files arrived intact.
- **Odd input.** Empty, oversized and wrongly sized datagrams, 32 awkward or forbidden names, an empty file, 4 MiB and one byte more, a packed file inside another, the same file twice, and a stranger's block in a crew's upload.
- **Restarts.** Twelve radios at up to 9% noise, with fades, while the server was killed or stopped 14 times. Both folders of earlier data opened under `--least-start 18`.
- **Load, in 64 MB.** 20,000 waiting files with the longest names, alongside eight noisy uploads of 4 MiB. All 2,000 places taken, and then a flood of the largest packets and a kill. Every file was delivered.
- **Disks.** Writes that fail and then work again, a second server on the same data, `--out` and `--data` inside each other or behind links, and `--out` removed while in use. Each data file of a small store, and one table of a large one, was cut short, altered and removed. Damage that cost data always stopped the server or was logged, and no wrong file was delivered.

I didn't try the 30 days after which an upload may be forgotten, or a real power failure.

### For the owner to decide
None of these counts as a bug, but each could hurt a user. Those that the owner has already settled, such as crews not signing in, are left out.
1. **A file that's sent again isn't delivered again.** Upload a file, delete it from the crew's folder, and upload it again. The crew is told that it has arrived, and the folder stays empty. NOTES.md says to rename it, but README.md doesn't, and the reply is the same as for a new file.
2. **The least start doesn't lift a crew that comes from clean air.** After 20 clean blocks and a restart under `--least-start 24`, the crew is still asked for 9 slices until a block fails. The ticket asks for 24, and SPEC.md forbids it. This is the open question in NOTES.md.
3. **One crew can be told to start with more after a first-try block.** A new crew is asked for 12 slices, and the server restarts under `--least-start 18`. The crew sends its 12, which decode at once, and is asked for 18 for the next block. SPEC.md's wording rules that out, but the ticket's case 4 asks for the same answer to the same packet, and NOTES.md allows it. It belongs with the open question.
4. **A crew's folder can't be a link to somewhere outside `--out`.** With `out/crew-1` a link to `../else`, the crew is told that its file has arrived, but the file waits, and the log says "access is denied". It's delivered once the link is removed. `--out` itself may be a link. Neither README.md nor NOTES.md mentions this.

### Also noticed
- README.md called it proved that a further request names the slices that follow. In a scratch copy whose replies always ask from slice 0 after a failure, all 120 claims were still proved. The program itself asks for the right slices.
- Stopping the server during a delivery logs a stack trace and "couldn't deliver". The file is delivered at the next start.
