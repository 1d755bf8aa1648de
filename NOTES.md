# Notes

## Open questions about the spec
There are none.

## What must always hold
1. Blocks enter an estimate only in the order that they were drawn, and each enters once. The order in which they arrive changes no estimate, with or without a cutoff.
2. I'm never shown an overall estimate while a region is unsampled, whatever was listed for it.
3. Each payment enters a total once, as large or as ordinary. When the last block has arrived, each total is exact to the cent, doesn't rest on the sender's word, and has no uncertainty. Until a total is exact, its uncertainty is never zero.
4. Blocks are drawn at random within each region, and large regions whose ordinary amounts vary most get more turns.
5. The file that I get is the one that was listed, byte for byte, and I never get part of one as if it were whole. When `watch` says that it saved the file, `FILE` has it.
6. A block that the server has confirmed is never lost, and nobody else can spoil my upload.
7. Losing the connection or stopping `watch` costs me at most the part that was on its way.
8. However full the server's memory is of listings that it accepted, I can drop my upload.

## Other rules

### Files
- An amount is a plain decimal number that fits in 64 bits of cents, and may have a sign. Its point may come first or last, and zeros may follow its cents. One that's blank, has a currency sign, a comma or an exponent (as in `1.23457E+11`), or holds a fraction of a cent is refused, never skipped or rounded.
- Regions are compared byte for byte, so "North" and "north " differ. An empty region is a region like any other. `watch` shows it as "(blank)", and its overall line is always the last, even if a region is named "overall".
- Blank lines aren't rows. `send` puts them in the block of the row that follows them, or at the file's end, of the last row. If those would take the last block over 16 MiB, its last row starts another. A row that's over 16 MiB with its own blank lines is refused.
- A file that would have too many blocks is refused with advice to sort it.

### Draws and estimates
- The opening turns and the turns by size go by all rows. In the turns by variation, a drawn block is left out once it's counted and has no ordinary rows, and a region with no ordinary rows left to count comes last.
- What a sample is worth in full blocks goes by all its rows, large or ordinary, and a half rounds up. It's never more than the counted blocks that have ordinary rows.
- An estimated total is rounded to the nearest cent, with ties to even. A margin is rounded up, and is at least a cent until its total is exact. The overall margin is "unknown" while any region's is.

### The server
- A cutoff is a positive amount. It or a large total may be spelled as any amount may, and a repeat is compared by value. A large total is too far from zero if that many of the highest or lowest amounts couldn't reach it. Any other wrong figure is found only when its block arrives.
- A block that matches its listed hash but has a bad row, or other large rows than were listed, can never be accepted, so its upload has to be dropped and listed again.
- A block that's damaged on the server's disk is noticed only when the file is fetched, and neither the server nor `send` mends it. Its sender has to drop the upload and send it again, or PUT by hand the block that the server's log names. If an upload's whole folder is gone, its PUTs are refused as damaged.
- FETCH is refused if a block is damaged, even one that it skips. An upload that's missing or incomplete is refused as such before the number to skip is compared with its size.
- An upload is kept until its sender drops it, whether or not it was finished. At startup, a folder of blocks that the store doesn't know of is logged and left for the operator, and an empty one is removed.
- Any `ERR` closes the connection. A client has 10 seconds to begin signing in, and may then be silent for 10 minutes between requests, or a minute inside one. One request may take an hour to arrive.
- Token holders are trusted not to crowd each other out. One token can take every connection, and a sender's quota allows listings that count as 1.3 GB of the server's memory, and more bytes than most disks have. Others are then told `ERR down`.
- Listing an upload again needs memory only while the listing arrives, so `send` can resume on a full server whose limit is at least 300 MB. Many large listings at once can get `ERR down` even if there's room to keep them.
- A store that holds more than half of the memory limit, because an earlier build filled it or the limit was lowered, takes no new listing until enough uploads are dropped.

### The commands
- A command that loses its connection tries again up to 20 times, over some minutes. The count starts again after a connection that lasts a minute, whether or not it got anything done. If its very first connection fails, it stops at once.
- `send` and `watch` fail if their upload is dropped, even while they're disconnected. `drop` succeeds once the upload that it found is gone. Only a `send` that was cut off before it heard back about its listing lists the file again.
- Without `--large`, `send` asks the server for the upload's cutoff before it reads the file, and keeps that answer even if the upload is dropped while it reads.
- `send` stops if a file of another size has taken its file's name. It carries on if its file is only moved, removed or touched.
- While the server reads the skipped blocks, `watch` waits a second longer than usual for each 10 MB of them.
- `watch` adds bytes to `FILE.part` as they arrive, even partway through a part, and syncs it only at the end. If it then has the wrong hash, as when another program has changed it, `watch` discards it. It then starts again, once in a run, if it had resumed, and otherwise fails.
- Two `watch` commands with the same `--out` take turns. A `FILE` that's already there keeps its permissions. A link is followed, by a copy at the end, which needs room for the file twice. But a link that leads to `FILE.part` is replaced.
- `--out` works up to 32 folders deep, and `--out /dev/null` checks the file and keeps no part.
