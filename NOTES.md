# Notes

## Open questions about the spec
- Is it all right that one small region can hold back the overall margin for most of an upload? Without a cutoff, a region that has one full block and a few scattered rows has no margin until it's exact, and being small, it gets its last turns late. Draws had to stay as they are, so for now the overall margin is `unknown` until then.

## What must always hold
1. Blocks enter an estimate only in the order that they were drawn, and each enters once. The order in which they arrive changes no estimate, with or without a cutoff.
2. I'm never shown an overall estimate while a region is unsampled, whatever was listed for it.
3. When the last block has arrived, each total is exact to the cent and its uncertainty is zero. Until a total is exact, its uncertainty is never zero.
4. Blocks are drawn at random within each region, and large regions whose ordinary amounts vary most get more turns. Without a cutoff, every amount is ordinary.
5. The file that I get is the one that was listed, byte for byte, and I never get part of one as if it were whole. When `watch` says that it saved the file, `FILE` has it.
6. A block that the server has confirmed is never lost, and nobody else can spoil my upload.
7. Each payment enters a total once, as large or as ordinary, and an exact total never rests on the sender's word.
8. An upload without a cutoff, new or already stored, gets the draws and totals that it got before there were cutoffs, and the same margins if its blocks all have the same number of rows.
9. Losing the connection or stopping `watch` costs me at most the part that was on its way.
10. FETCH without a number gets the answers that it got before it could take one.
11. However full the server's memory is of listings that it accepted, I can drop my upload.

## Other rules
- A file is UTF-8 CSV with a header, a region column and an amount column. A block is a run of neighboring rows from one region, so a large file has to be grouped by region, at least roughly. One that would have too many blocks is refused with advice to sort it.
- Uncertainty is the margin of an approximate 95% confidence interval. With one block of a region counted there's a total, but its margin is "unknown" unless that's the only block. The overall margin is "unknown" while any region's is.
- What a sample is worth in full blocks goes by all its rows, large or ordinary, and a half rounds up. It's never more than the counted blocks that have ordinary rows.
- Drawn order is the whole file's, and not each region's: one slow block holds back every block that was drawn after it.
- Anyone who holds one of the operator's tokens may see a file. Only its sender may add to it or drop it.
- Token holders are trusted not to crowd each other out. One token can take every connection, and a sender's quota allows listings that count as 1.3 GB of the server's memory, and more bytes than most disks have. Others are then told `ERR down`.
- Listing an upload again needs memory only while the listing arrives, so `send` can resume on a full server whose limit is at least 300 MB. Many large listings at once can get `ERR down` even if there's room to keep them.
- A store that holds more than half of the memory limit, because an earlier build filled it or the limit was lowered, takes no new listing until enough uploads are dropped.
- An upload may have one cutoff, a positive amount. A row is large if its amount, ignoring its sign, is at least the cutoff. Each block is listed with the number and total of its large rows, and is refused if they differ.
- Until a region is exact, its total is all its listed large totals plus an estimate from its ordinary rows. Its margin and its turns by variation go by the ordinary rows alone.
- A cutoff or a large total may be spelled as any amount may, and a repeat is compared by value. A large total is too far from zero if that many of the highest or lowest amounts couldn't reach it. Any other wrong figure is found only when its block arrives.
- The opening turns and the turns by size go by all rows. In the turns by variation, a drawn block is left out once it's counted and has no ordinary rows, and a region with no ordinary rows left to count comes last.
- Without `--large`, `send` asks the server for the upload's cutoff before it reads the file, and keeps that answer even if the upload is dropped while it reads. For a new upload it chooses the smallest of 1.00, 2.00, 5.00, 10.00 and so on that makes at most one row in twenty large, or none if that makes no row large.
- `send` also stops if a file of another size has taken its file's name. It carries on if its file is only moved, removed or touched.
- Any `ERR` closes the connection. A client has 10 seconds to begin signing in, and may then be silent for 10 minutes between requests, or a minute inside one. One request may take an hour to arrive.
- An estimated total is rounded to the nearest cent, with ties to even. A margin is rounded up, and is at least a cent until its total is exact.
- An amount is a plain decimal number that fits in 64 bits of cents, and may have a sign. Its point may come first or last, and zeros may follow its cents. One that's blank, has a currency sign, a comma or an exponent (as in `1.23457E+11`), or holds a fraction of a cent is refused, never skipped or rounded. Blank lines aren't rows.
- `send` puts blank lines in the block of the row that follows them, or at the file's end, of the last row. If those would take the last block over 16 MiB, its last row starts another. A row that's over 16 MiB with its own blank lines is refused.
- Regions are compared byte for byte, so "North" and "north " differ. An empty region is a region like any other. `watch` shows it as "(blank)", and its overall line is always the last, even if a region is named "overall".
- A block that wasn't asked for is refused. A block that matches its listed hash but has a bad row, or other large rows than were listed, can never be accepted, so its upload has to be dropped and listed again.
- A block that's damaged on the server's disk is noticed only when the file is fetched, and neither the server nor `send` mends it. Its sender has to drop the upload and send it again, or PUT by hand the block that the server's log names. If an upload's whole folder is gone, its PUTs are refused as damaged.
- An upload is kept until its sender drops it, whether or not it was finished. At startup, a folder of blocks that the store doesn't know of is logged and left for the operator, and an empty one is removed.
- `send` and `watch` fail if their upload is dropped, even while they're disconnected. `drop` succeeds once the upload that it found is gone. Only a `send` that was cut off before it heard back about its listing lists the file again.
- A client that loses its connection tries again up to 20 times, over some minutes. The count starts again after a connection that lasts a minute, whether or not it got anything done. If a command's very first connection fails, it stops at once.
- `END` has the whole file's hash whatever was skipped, so FETCH still reads the skipped blocks, and is refused if one is damaged. An upload that's missing or incomplete is refused as such before the number is compared with its size.
- While the server reads the skipped blocks, `watch` waits a second longer than usual for each 10 MB of them.
- `watch` adds bytes to `FILE.part` as they arrive, even partway through a part, and syncs it only at the end. It saves `FILE` only if all of it has the hash after `END`. If not, as when another program has changed them, it discards those bytes. It then starts again, once in a run, if it had resumed, and otherwise fails.
- Giving the same `--out` for another upload loses the unfinished download, since its `FILE.part` isn't the start of that file.
- `--out` works up to 32 folders deep.
- Two `watch` commands with the same `--out` take turns. A `FILE` that's already there keeps its permissions, a link is followed (by a copy at the end, which needs room for the file twice) unless it leads to `FILE.part`, when it's replaced, and `--out /dev/null` checks the file and keeps no part.
