# Reviews

## 2027-01-09, at 3763ecc
Two bugs, both seen in the built program. No exact total was wrong, and no saved file had wrong bytes.

### Bugs
**1. A short unsorted tail makes the first estimates far off, with narrow margins.** This file is grouped by region, apart from refunds in its last 2% of rows:

    awk 'BEGIN { print "region,amount"; split("North South East West", R)
      for (r = 1; r <= 4; r++) for (i = 0; i < 250000; i++) print R[r] "," 100 + i * 7919 % 801 ".00"
      for (i = 0; i < 20000; i++) print R[i % 4 + 1] ",-" 10 + i % 11 ".00" }' > refunds.csv

Upload it with `send` and no options over a slow line (I used 300 KB/s), and `watch` it.

- *The right answer:* the total is 499,697,329.00, and a margin should hold it about 95% of the time (NOTES.md), or be unknown. NOTES.md allows a file that's grouped "at least roughly". Nothing under "What still misleads" in README.md applies: it isn't sorted by amount, no region is of small payments, and no payment is over 900.00.
- *What it did:* in four runs of five, the first overall figure with a margin was half of the truth or less. One run showed 114,117,469.76 with a margin of 5,582,487.37, and then 243,742,518.21 with a margin of 3,322,779.74. The only caution was about huge payments. In 100 more uploads, read with ESTIMATE:

  | Blocks counted, of 21,964 | 20 | 40 | 80 | 200 | 400 |
  |-|-:|-:|-:|-:|-:|
  | The overall margin held the truth | 2% | 10% | 31% | 76% | 98% |

  So it passes once about 2% of the blocks are counted, but that's the first look that the program is for. A like file with 60,000 refunds was still at 11 of 40 after 200 blocks. With no tail, or a tail of amounts like the rest, the margin held at least 38 times in 40 at each look.

**2. If FILE is a link to `FILE.part`, `watch` loses the download and says that it saved it.** It's rare, but it's a way to open an unfinished download under its real name. With the ticket's `tiny`, and its first 20 bytes in `copy.csv.part`:

    ln -s copy.csv.part copy.csv
    tmp/main watch tiny --server … --out copy.csv

- *The right answer:* `copy.csv` has the 37 bytes, as the ticket says of a finished download. Or `watch` fails, and keeps `copy.csv.part`.
- *What it did:* it printed `resuming after byte 20` and `saved the file, whose SHA-256 is 3c86…`, and exited with 0. All that was left was a link to nothing. The server's copy is unharmed.

### For the owner to decide
README.md or NOTES.md names each of these gaps, or one like it. I tried them, and each could hurt a user.
- **A resume can get nowhere on a line that drops often.** Nothing arrives while the server rereads the skipped bytes, which took 1.3 s for each GB here. With 2.9 GB of a 3 GB file in `FILE.part` and the line cut every 2 s, all 20 tries added no byte. At that rate, 100 GB needs a connection that lasts over two minutes.
- **Runs of like amounts mislead as sorted rows do,** though README.md warns only of sorting. With bug 1's refunds moved to the end of their own regions, the margin held 56% to 69% of the time from 20 to 400 blocks of 2,004. With 490 blocks of 100.00s and 10 of 180.00s, 12 uploads of 20 had a margin of 0.01 after 25 blocks, beside a total that was 320,000.00 too low.
- **Any file named `FILE.part` is overwritten,** even a finished one: `--out keep.part` and then `--out keep` for another upload destroyed the first. If `FILE.part` is a link to another `.part` file, that file is overwritten, and the run then fails.
- **Some paths can't be `--out`:** one over 32 folders deep, a name of 251 bytes, or one in a missing folder. `watch` says so only once the upload is complete, which may be hours later.
- **A damaged block stops a resume that doesn't need it,** and `send` still says "the server has every block".
- **A sender's false large total is shown with a margin of a cent:** 1,000,002.00 for a file of 3.00. Its block was then refused.
- **One token can shut out the rest.** With 256 file descriptors, 96 idle connections got another token `ERR down`.

### What else I tried, and found right
- 1,500 random small files through `send`, with quotes, line breaks in cells, byte-order marks, blank lines, odd regions and the extreme amounts. The 1,199 that it took matched Python's totals, FETCH at 12 skips each, and `watch --out` from a good, whole, empty or wrong `FILE.part`. The rest had a bare CR, or only a header with no line ending, and were refused.
- Odd numbers after FETCH, a wrong id, another token's PUT and DROP, a row hidden in a header, a quote that spans blocks, bad amounts and totals, a file joined to itself, and a pipe as `--file`.
- `--out` as a hidden or non-UTF-8 name, a folder, `/dev/null`, the sender's own file, other links, and through a linked folder.
- A 3 GB file, with `watch` killed four times, three runs at once (two with one FILE), a write that fails, and the server killed during both the upload and the download.
- The most blocks, 100,000 of one row each. Sending took 58 s in 2 regions, and 104 s in 1,000.

I didn't try a user other than root, a power cut, or an older build's server or store.
