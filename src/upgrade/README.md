# Opening old data
This folder has the code that opens what earlier versions of the server saved. You can skip it unless you're changing a saved type.

## The layouts
Every layout so far still opens. Each has the number of the file in saved/ that records it. A data folder gets the treatment in every row after its own, and the version that wrote it can't open it afterward.

| Layout | What's new in it | What's done to data from before it | By |
|-:|-|-|-|
| 1 | This is the first version (950ea1d). | | |
| 2 | Blocks, receptions and receipts are on disk, and not in memory. | Their rows are moved to disk on the first run. | the store |
| 3 | A reception says which slices have `arrived`. | It has none, so what its block took so far is its slices in turn. | the field's default |
| 4 | A waiting file is a label and its blocks, and not one whole row. | Before the server listens, each file is cut into blocks again, and moved from `State.old_outbox` to the outbox. | whole_files.stet |
| 5 | Bits have weights. | A reception's tallies are multiplied by 4 as it's read, so its bits weigh the same as plain ones. | unweighted_bits.stet |
| 6 | A reception says what faded. This is today's layout. | None of its packets has faded. | the fields' defaults |

saved/0007 and 0008 record only that fields were renamed and code was moved.

## Padded files
The first version acknowledged a file whatever followed its contents, which later ones refuse. Such a file is still delivered, under the digest of all that was sent. Its padding wasn't saved, so it may fill fewer blocks than its key's `block_count`. That's why the move and the outbox go by `Label.filled_blocks`.

Until 104d9ef, the move went by the key, and so left those files in the old outbox. They may therefore be there in a folder of any layout, and every run looks for them.

## The test data
Built servers wrote the folders in test/old-data/, and layouts.tests starts today's server on each.

| Folder | Written by | What it holds |
|-|-|-|
| layout-1 | 950ea1d | Three padded files are waiting: odd.csv, two.csv and ff.csv. |
| layout-1-reopened | 4480181, in two runs on a copy of layout-1 | It's now in layout 6. ff.csv was delivered, and the other two were left in the old outbox. |
| layout-2 | a server of that layout | old.csv is waiting, and plot-0.csv has had slices 0 to 5 of its only block. |
| layout-4 | a server of that layout | ridge.csv has had slices 0 to 11 of block 0, with every bit flipped. |
