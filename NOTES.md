# Notes

## Open questions about the spec
- **What is a row?** The spec doesn't say. Here the file is UTF-8 CSV with a header, a region column and an amount column. A block is a run of neighboring rows from one region, so a large file has to be grouped by region, at least roughly. One in date order, with 200,000 rows from 10 regions, is refused with advice to sort it. The alternative is blocks that gather a region's rows from all over the file, which changes the protocol.
- **What is "uncertainty"?** Here it's the margin of an approximate 95% confidence interval. With one block of a region counted there's a total, but its margin is "unknown".
- **Should a margin be shown for heavily skewed or sorted amounts?** Here it is, with a caution from `watch` and no "95%", since in trials it held the truth as seldom as 24% of the time (README.md has the table). The listing has only regions and row counts, so the server can't know of a huge payment that it hasn't drawn. A cure needs more in the listing, such as each block's largest amount.
- **Is "drawn order" for each region, or for the whole file?** Here it's the whole file's, which is stricter: one slow block holds back every block that was drawn after it.
- **Who may see a file?** Here, anyone who holds one of the operator's tokens. Only its sender may add to it or drop it.
- **Are token holders trusted not to crowd each other out?** Here they are. One token can take every connection, and a sender's quota allows listings that hold about 700 MB of the server's memory, and more bytes than most disks have. Others are then told `ERR down`. The alternative is a share of connections, memory and disk for each token, which would also refuse some honest users.
- **Should the server mend a damaged block by itself?** Here the whole file has to be sent again, unless someone sends that block by hand. The alternative is for the server to remember the damage, and ask the next `send` for just that block.

## What must always hold
1. Blocks enter an estimate only in the order that they were drawn, and each enters once. The order in which they arrive changes no estimate.
2. I'm never shown an overall estimate while a region is unsampled.
3. When the last block has arrived, each total is exact to the cent and its uncertainty is zero. Until a total is exact, its uncertainty is never zero.
4. Blocks are drawn at random within each region, and large regions whose amounts vary most get more turns.
5. The file that I get is the one that was listed, byte for byte, and I never get part of one as if it were whole.
6. A block that the server has confirmed is never lost, and nobody else can spoil my upload.

## Other rules
- Any `ERR` closes the connection. A client has 10 seconds to begin signing in, and may then be silent for 10 minutes between requests, or a minute inside one. One request may take an hour to arrive.
- An estimated total is rounded to the nearest cent, with ties to even. A margin is rounded up, and is at least a cent until its total is exact.
- An amount is a plain decimal number that fits in 64 bits of cents, and may have a sign. Its point may come first or last, and zeros may follow its cents. One that's blank, has a currency sign, a comma or an exponent (as in `1.23457E+11`), or holds a fraction of a cent is refused, never skipped or rounded. Blank lines aren't rows.
- Regions are compared byte for byte, so "North" and "north " differ. An empty region is a region like any other. `watch` shows it as "(blank)", and its overall line is always the last, even if a region is named "overall".
- A block that wasn't asked for is refused. A block that matches its listed hash but has a bad row can never be accepted, so its upload has to be dropped and listed again.
- A block that's damaged on the server's disk is noticed only when the file is fetched, and `send` doesn't mend it. Its sender has to drop the upload and send it again, or PUT by hand the block that the server's log names. If an upload's whole folder is gone, its PUTs are refused as damaged.
- An upload is kept until its sender drops it, whether or not it was finished. At startup, a folder of blocks that the store doesn't know of is logged and left for the operator, and an empty one is removed.
- `send` and `watch` fail if their upload is dropped, even while they're disconnected. `drop` succeeds once the upload that it found is gone. Only a `send` that was cut off before it heard back about its listing lists the file again.
- A client that loses its connection tries again up to 20 times, over some minutes. The count starts again after a connection that lasts a minute, whether or not it got anything done. If its very first connection fails, it stops at once. A fetch that's cut off starts again from the file's first byte.
