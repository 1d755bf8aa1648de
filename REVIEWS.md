# Reviews

## 2027-01-09, at 3763ecc
Two bugs, both seen in the built program. No exact total was wrong, and no saved file had wrong bytes.

### Bugs
**1. A short unsorted tail makes the first estimates far off, with narrow margins.** This file is grouped by region, apart from refunds in its last 2% of rows:

    awk 'BEGIN { print "region,amount"; split("North South East West", R)
      for (r = 1; r <= 4; r++) for (i = 0; i < 250000; i++) print R[r] "," 100 + i * 7919 % 801 ".00"
      for (i = 0; i < 20000; i++) print R[i % 4 + 1] ",-" 10 + i % 11 ".00" }' > refunds.csv

Upload it with `send` and no options over a slow line (I used 300 KB/s), and `watch` it.

- *The right answer:* the total is 499,697,329.00, and a margin should hold it about 95% of the time (NOTES.md), or be unknown. NOTES.md allows a file that's grouped "at least roughly". Nothing under "What still misleads" in README.md applies: it isn't sorted by amount, no region is of small payments, and no payment is over 900.00.
- *What it did:* in four runs of five, the first overall figure with a margin was half of the truth or less. One run showed 114,117,469.76 with a margin of 5,582,487.37, and then 243,742,518.21 with a margin of 3,322,779.74. The only caution was about huge payments. In 100 more uploads, read with ESTIMATE:

  | Blocks counted, of 21,964 | 20 | 40 | 80 | 200 | 400 |
  |-|-:|-:|-:|-:|-:|
  | The overall margin held the truth | 2% | 10% | 31% | 76% | 98% |

  So it passes once about 2% of the blocks are counted, but that's the first look that the program is for. A like file with 60,000 refunds was still at 11 of 40 after 200 blocks. With no tail, or a tail of amounts like the rest, the margin held at least 38 times in 40 at each look.

**2. If FILE is a link to `FILE.part`, `watch` loses the download and says that it saved it.** It's rare, but it's a way to open an unfinished download under its real name. With the ticket's `tiny`, and its first 20 bytes in `copy.csv.part`:

    ln -s copy.csv.part copy.csv
    tmp/main watch tiny --server … --out copy.csv

- *The right answer:* `copy.csv` has the 37 bytes, as the ticket says of a finished download. Or `watch` fails, and keeps `copy.csv.part`.
- *What it did:* it printed `resuming after byte 20` and `saved the file, whose SHA-256 is 3c86…`, and exited with 0. All that was left was a link to nothing. The server's copy is unharmed.

### For the owner to decide
README.md or NOTES.md names each of these gaps, or one like it. I tried them, and each could hurt a user.
- **A resume can get nowhere on a line that drops often.** Nothing arrives while the server rereads the skipped bytes, which took 1.3 s for each GB here. With 2.9 GB of a 3 GB file in `FILE.part` and the line cut every 2 s, all 20 tries added no byte. At that rate, 100 GB needs a connection that lasts over two minutes.
- **Runs of like amounts mislead as sorted rows do,** though README.md warns only of sorting. With bug 1's refunds moved to the end of their own regions, the margin held 56% to 69% of the time from 20 to 400 blocks of 2,004. With 490 blocks of 100.00s and 10 of 180.00s, 12 uploads of 20 had a margin of 0.01 after 25 blocks, beside a total that was 320,000.00 too low.
- **Any file named `FILE.part` is overwritten,** even a finished one: `--out keep.part` and then `--out keep` for another upload destroyed the first. If `FILE.part` is a link to another `.part` file, that file is overwritten, and the run then fails.
- **Some paths can't be `--out`:** one over 32 folders deep, a name of 251 bytes, or one in a missing folder. `watch` says so only once the upload is complete, which may be hours later.
- **A damaged block stops a resume that doesn't need it,** and `send` still says "the server has every block".
- **A sender's false large total is shown with a margin of a cent:** 1,000,002.00 for a file of 3.00. Its block was then refused.
- **One token can shut out the rest.** With 256 file descriptors, 96 idle connections got another token `ERR down`.

### What else I tried, and found right
- 1,500 random small files through `send`, with quotes, line breaks in cells, byte-order marks, blank lines, odd regions and the extreme amounts. The 1,199 that it took matched Python's totals, FETCH at 12 skips each, and `watch --out` from a good, whole, empty or wrong `FILE.part`. The rest had a bare CR, or only a header with no line ending, and were refused.
- Odd numbers after FETCH, a wrong id, another token's PUT and DROP, a row hidden in a header, a quote that spans blocks, bad amounts and totals, a file joined to itself, and a pipe as `--file`.
- `--out` as a hidden or non-UTF-8 name, a folder, `/dev/null`, the sender's own file, other links, and through a linked folder.
- A 3 GB file, with `watch` killed four times, three runs at once (two with one FILE), a write that fails, and the server killed during both the upload and the download.
- The most blocks, 100,000 of one row each. Sending took 58 s in 2 regions, and 104 s in 1,000.

I didn't try a user other than root, a power cut, or an older build's server or store.

## 2027-01-09, at 10be0dd
This is the same code, tried where the review above didn't look. Two more bugs, both seen in the built program, and both uncommon. No exact total differed from the listed file's.

### Bugs
**1. A server whose memory is full of listings can't drop them after a restart.** Start it with `STET_MEMORY=1G`, and list this file under new names, stopping each `send` once `ID` finds its upload:

    awk 'BEGIN { print "region,amount"; for (i = 0; i < 100000; i++) print "R" i % 10 ",1.00" }' > many.csv

83 fit, beside two small uploads, which is within one sender's quota. Then restart the server with the same limit, and `drop` one of them.

- *The right answer:* the upload is dropped, as it is before the restart, since that's a sender's only way to make room. And a listing that doesn't fit gets `ERR down`, as NOTES.md says.
- *What it did:* every such DROP had its connection reset with no reply, and the server logged `task stopped: Memory`. `drop` gave up after 20 tries and five minutes, and the upload was still there. Meanwhile another token's UPLOAD of just a header got `ERR down`, and resuming an upload with `send` kept losing its connection. Another restart didn't help, but one with `STET_MEMORY=2G` did. Even before the restart, a listing that didn't fit got a reset and no `ERR down`, for either token.

The same happened at 512M with 38 listings, and DROP was reset at 256M with 38 listings of 50,000 blocks. ESTIMATE and FETCH still answered.

**2. `watch` can save wrong bytes, and print the right file's hash for them.** Begin `watch NAME --out copy.csv` over a slow line, with no `copy.csv.part`. While it downloads, have another program change a byte in place:

    printf 9 | dd of=copy.csv.part bs=1 seek=17 conv=notrunc

- *The right answer:* it fails or starts again. README.md says that `FILE.part` becomes `FILE` "once the whole file has the right SHA-256", and NOTES.md says the same. A run that had resumed did notice this edit, and saved the right file.
- *What it did:* it printed `saved the file, whose SHA-256 is e5ea…`, and exited with 0. `copy.csv` had the hash 31d8…, and a payment of 972.45 in place of 272.45.

### For the owner to decide
- **A file that's still being written is sent in part, with no warning.** I began `send` when half of a file was there, ending in `R1,39` of the row `R1,390.31`, and added the rest during the upload. It said "the server has every block", and `watch` showed 244,673,233.43 as exact, in two regions. The whole file has 488,785,326.98 in four. Running `send` again got "another upload has that name". That's the file "that was listed", as NOTES.md promises, though `send` does stop if a block that it has yet to send changes.
- **The limit on tries ignores progress,** as NOTES.md says. On a line that was cut every 30 s, `send` and `watch --out` both gave up after 15 minutes and about a quarter of the file, though they were getting on steadily. With cuts every 70 s, at 10 KB/s and with blocks of 1 MiB (the default from about 2 GB), no block can get through, yet `send` was still trying after 70 minutes and 60 cuts.
- **Amounts that are mostly the same mislead even in random order,** which widens the gap above about runs. With 400,000 grants of 1,200.00 in four regions, about 3 in 10,000 of them negative, a region's margin held 42% of the time after 20 blocks of 1,076, and 77% after 100. With 20,000 fees in no order, nine in ten of 25.00 and the rest of 75.00, 4 uploads of 100 had an overall margin of two cents or less after 20 blocks. One showed 500,000.00 for a true 595,400.00.
- **The new commands don't say that a server is too old.** Against one from before cutoffs, `watch` and a plain `send` fail with "that isn't a request". `send --large none` works, but nothing suggests it.

### What else I tried, and found right
- An upload, a watch and a download that each lasted 65 minutes without losing a connection, the transfers at 5 KB/s. Blocks of 16 MiB at 10 KB/s.
- The two earlier tickets' builds: an old half-sent upload finished on the new server, an old `watch`, an old server's refusal of a new store, and `FILE.part` against a server that can't skip.
- Twelve other kinds of file, uploaded 40 or 100 times each, with trends, months in turn, mixed regions, zeros, reversals, 200 regions, or one region of huge payments. The overall margin held at least 93% of the time at each look, but for 86% where amounts triple at the year's end.
- Latin-1, UTF-16, NULs, stray quotes, terminal escapes in a region, a cell or an amount of 16 MB, 65,000 columns, and 15 million blank lines. Each was counted or refused within 2 s.
- `FILE.part` removed, emptied or replaced during a download, and as a link to `FILE`. The sender's file replaced or cut short, and a DROP during a download.
- Six senders, two to an upload, and then 20 downloads at once, with blocks of 16 MiB and 256 MB of memory. Four SIGTERMs while busy, a half-closed connection, and two servers on one folder.
- A full quota of the largest listings (1 GB, and 2 s to restart), and each of the store's files cut short. With half of its log gone, the server lost the latest upload, logged that, and kept its blocks.

I didn't try a user other than root, a power cut, or a real network.
