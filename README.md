# A Fair Sample First

A huge spending file can take hours to upload, and its opening rows often all come from one region, so they say little about the rest. This program uploads the file in a random order, so that whatever has arrived is a fair sample. Reporters can watch an estimated total for each region improve while the upload goes on. At the end the totals are exact to the cent, and they can download the checked file.

One program is both the TCP server and its three commands. `send` uploads a file, `watch` shows the estimates and saves the file, and `drop` removes an upload.

## Try it
Run this in a shell, from the project's top folder. It builds the program as tmp/main, starts a server, and uploads a file while it watches the estimates.

    stet build
    export TOKEN=$(od -An -N16 -tx1 /dev/urandom | tr -d ' ')
    TOKENS=ann:$TOKEN tmp/main serve --listen 127.0.0.1:7400 --data tmp/data &
    server=$!

    # Make up a file of 5.5 million payments in three regions.
    awk 'BEGIN { print "region,amount"; split("North South West", names); x = 1
      for (r = 1; r <= 3; r++) for (i = 0; i < 3000000 / r; i++) {
        x = x * 16807 % 2147483647
        printf "%s,%.2f\n", names[r], -log(x / 2147483647) * 10 ^ r } }' > tmp/spending.csv

    # Send it, and watch it arrive. `watch` fails until `send` has read the file and listed it.
    tmp/main send spending --server 127.0.0.1:7400 --file tmp/spending.csv &
    until tmp/main watch spending --server 127.0.0.1:7400 --out tmp/copy.csv; do sleep 1; done

    tmp/main drop spending --server 127.0.0.1:7400
    kill $server

`watch` prints several tables. The early ones differ from run to run, and look like this:

    region     rows counted             total        margin  of which large
    North    265302/3000000     29,895,044.78    129,106.68            0.00
    South    168855/1500000    150,452,739.90    716,950.87            0.00
    West     551119/1000000    999,008,693.33    879,198.74  405,611,298.96
    overall  985276/5500000  1,179,356,478.01  1,141,786.99  405,611,298.96
    Payments of 2,000.00 or more are on the sender's word until their blocks are counted.

The last one is always the same, and tmp/copy.csv then has the whole file:

    region      rows counted             total  margin  of which large
    North    3000000/3000000     29,965,589.02   exact            0.00
    South    1500000/1500000    149,978,195.86   exact            0.00
    West     1000000/1000000    999,598,135.61   exact  405,611,298.96
    overall  5500000/5500000  1,179,541,920.49   exact  405,611,298.96

## How it works
`send` first cuts the file into **blocks**, each of which is a run of neighboring rows from one region. It gives the server a **listing**, which has each block's region, number of rows and hash. The server then **draws** blocks at random within each region and asks for them, giving more turns to large regions whose amounts vary most. It counts them only in the order that it drew them, so a block that arrives quickly can't bias an estimate.

Each estimated total comes with a **margin**. The true total should be within that distance of the estimate about 95% of the time. A figure that can't be given yet is shown as `unknown`.

A few huge payments can hold much of the money, and a sample would often miss them. So an upload usually has a **cutoff**, which is 2,000.00 in the example. A row is **large** if its amount, ignoring its sign, is at least the cutoff, and is otherwise **ordinary**. The listing has the number and total of each block's large rows, so only the ordinary rows have to be estimated. The server checks those figures when the block arrives. Without a cutoff, every row is ordinary.

## What you can rely on
Stet's prover has shown that the server keeps these rules, whatever the file and however its blocks arrive:
- Once every block has arrived, each total is the sum of the amounts in the listed blocks, and its margin is zero. No margin is zero before its total is exact.
- Blocks are counted once each, in the order that they were drawn. The order in which they arrive changes no estimate.
- There's no overall estimate until every region has been sampled.
- The server delivers a file only when it's complete, and delivers the listed header and blocks in the file's order.
- Only the sender of an upload can add to it or drop it. Checking the token that says who is asking is only tested.

The rest is only tested. That includes all of `send`, `watch` and `drop`, the reading of requests, the fairness of the draws, and recovery from crashes. How often a margin holds the truth is only measured, and on some files it's far less than 95%, so read [What still misleads](#what-still-misleads) before you quote an estimate. The last three sections, from [What's proved](#whats-proved), give the details.

## Using it
Each command signs in with the token in TOKEN. If it loses its connection, it reconnects by itself, and keeps to the upload that it began with.

### Sending a file
The file has to be UTF-8 CSV with a header. Its columns are taken to be named `region` and `amount`, unless you give `--region-column` or `--amount-column`. A large file has to be grouped by region, at least roughly, or it will have too many blocks. If `send` is stopped, run it again to resume.

`--large AMOUNT` sets the cutoff, and `--large none` sends without one. By default the cutoff is the smallest of 1.00, 2.00, 5.00, 10.00 and so on that makes at most one row in twenty large, and there's none if that makes no row large. Finding it takes a pass over the file, so listing takes 1.5 to 2 times as long. When `send` resumes without `--large`, it keeps the upload's cutoff or lack of one.

**Wait until a file is finished before you send it.** If it no longer has its listed size when a block is to be sent, or that block's bytes differ, `send` stops with "the file has changed since it was listed". It can't notice what's added after the last block is sent, as when an export pauses for the whole upload. Nor can it notice a change that keeps the size, in the header or in a block that's already sent. The totals are then exact only for the file as it was listed. Whether `send` noticed or not, `drop` the upload and send it again.

### Watching and saving
`watch` prints a table when the sample has grown by half or by a tenth of the file, and otherwise about once a minute if it has grown at all. For an upload without a cutoff there's no last column, and the line under a table with margins warns of huge payments that haven't been drawn.

With `--out FILE`, `watch` downloads the file once it's complete. It keeps what it has received in `FILE.part`, as plain bytes, and leaves that there if it's interrupted. After it reconnects, or when it's run again, it prints a line such as `resuming after byte 1,048,576` and carries on from there. At the end it reads `FILE.part` back from disk, and if that has the right SHA-256, it becomes `FILE`.

A `FILE.part` that turns out not to be the start of the file, such as another upload's, is discarded, and the download starts again. So don't keep anything else under that name. To carry on, the server reads the skipped bytes from its disk, so there's a pause that grows with their size, and a line that drops more often than that makes no progress.

### Running a server
TOKENS holds `name:token` pairs, with commas between them. Any token may read any upload, but only its sender may add to it or drop it. There's no TLS, so use a tunnel on a network that you don't trust.

The data folder has the store and, in blocks/, the files' bytes, so a backup needs both. Set DATA_THERE=1 once it exists, and the server will refuse to start without its store.

Take a backup before you upgrade, since a build from before there were cutoffs refuses a store that has an upload with one. Against a server from before FETCH took a number, `watch` discards any `FILE.part` and starts again.

### Limits
An upload's name is up to 100 letters, digits, dots, dashes and underscores. A file can have 100,000 blocks of up to 16 MiB, 1,000 regions with names of up to 200 bytes, and a header of 64 KiB. Each sender can keep 100 uploads and 2 TiB.

Listings stay in the server's memory, and may take half of its limit, which is STET_MEMORY (as in `STET_MEMORY=512M`) or else the container's or the machine's. The largest counts as about 13 MB, and needs four times that while it arrives. One that doesn't fit is refused with `ERR down`, and dropping an upload makes room.

## How it estimates
- **Draws.** Each region's blocks are shuffled once. Every region gets five turns. After that, three turns in four go where they would narrow the overall margin most (Neyman's allocation, on the ordinary rows), and the fourth goes by rows alone.
- **Order.** Up to 16 drawn blocks wait in one line. Only the front one can be counted, and then one more is drawn. So the order of arrival changes neither the draws nor the estimates, but one slow block holds back every later one, in any region.
- **Totals.** A region's total is its listed large totals, plus its sample's mean ordinary amount (zero if it has none) times its ordinary rows. Once every block is counted, it's the sum of their rows. There's no total until a block is counted, and no margin until two are, unless it has only one.
- **Margins.** A margin is that of an approximate 95% confidence interval, and is measured from how much whole blocks' ordinary rows differ. It's widened for mild skew, and is very wide at first.
- **Short blocks.** For its margin, a region's sample is worth only as many blocks as its rows would fill, to the nearest one, if each had as many rows as the region's largest. The fewer that is, the wider the margin. Until it's two, the margin is `unknown`, or goes by the cutoff if there's one. This changes nothing where blocks all have the same number of rows.
- **Margins by the cutoff.** With a cutoff, there's always a margin from a region's second block. Until its sample is worth two blocks, and two have ordinary rows, that's twice the cutoff for each ordinary row that isn't counted yet.

Without a cutoff, one small region can keep the overall margin `unknown` until the last block. That happened in a file of 300,330 rows, where a region had 300 together and 10 scattered near the end. With a cutoff, the same file had an overall margin after 8 blocks of 925.

### How good the margins are
These trials have 10 regions, each with 200 blocks of 200 lognormal amounts. Sigma says how skewed the amounts are. Each row of the table is 20 files, uploaded 50 times each, with one look when a quarter of the blocks were counted. The largest 1% of payments hold about 9% of the money at sigma 1, 37% at sigma 2 and 57% at sigma 2.5. Each cell has the figure **without a cutoff → with the default one**.

| Sigma | Rows in a region | The overall margin held the truth | In the worst file | One region's margin held it | Mean error of the total | Median margin |
|-|-|-:|-:|-:|-:|-:|
| 1 | in random order | 97% → 97% | 94% → 90% | 97% → 97% | 0.0% → 0.0% | 0.8% → 0.6% |
| 2 | in random order | 91% → 97% | 80% → 92% | 94% → 97% | -0.8% → 0.0% | 3.4% → 0.6% |
| 2.5 | in random order | 78% → 96% | 54% → 90% | 87% → 97% | -3.1% → 0.0% | 6.1% → 0.4% |
| 1 | sorted by amount | 85% → 92% | 78% → 86% | 91% → 94% | -3.1% → -1.2% | 9.1% → 7.2% |
| 2 | sorted by amount | 38% → 85% | 30% → 72% | 64% → 89% | -21.9% → -2.2% | 17.9% → 7.0% |
| 2.5 | sorted by amount | 24% → 80% | 16% → 70% | 46% → 88% | -37.1% → -1.5% | 18.7% → 4.3% |

### What still misleads
- **Rows that are sorted by amount.** The highest ordinary amounts then share a few blocks. Until those are drawn, a total runs low and its margin is too narrow, and the region seems to vary less and so gets fewer turns. Send a file in some other order if you can.
- **Runs of like amounts,** such as refunds at the end of each region, or a year's end when amounts jump. A run that fills only a few blocks is missed by most early samples, and the margin doesn't allow for it.
- **Amounts that are nearly all the same,** even in random order. Until some of the odd ones are counted, the blocks agree exactly, and a margin of a cent can stand beside a total that's far off.
- **A region that's mostly scattered.** If its short blocks have more rows than its full ones, they can add up to a margin before any full block is counted. Group the file by region if you can.
- **A region of small payments.** There's one cutoff for the whole file, so such a region's own largest payments are still sampled. In the last trial, with one region's amounts a hundredth of the others', its margin held 59% of the time, and 52% without a cutoff.
- **A sender's wrong figures.** No margin allows for them. A false large total stays in the estimates, even beside a margin of a cent. Its block is refused when it arrives, so that total never becomes exact.
- **An upload with no cutoff, or too high a one.** An estimate can't see a huge ordinary payment that hasn't been drawn, so skewed amounts do as badly as the first figures show.

The trials say nothing of real spending, or of every look in a long watch. Only an exact total is certain.

## The protocol
A line is words with single spaces between them. Amounts have two decimal places, and a large total is signed and can be beyond 64 bits of cents. Blocks and columns count from 0.

| The client sends | The server replies |
|-|-|
| `SIGNIN token`, first | `OK` |
| `UPLOAD name region_column amount_column header_size blocks`, then the header's bytes, then a line `rows size sha256 region` for each block in the file's order | `WANT block…`, with the drawn blocks that haven't arrived, or `DONE` |
| The same with a cutoff as its last word, and lines `rows size sha256 large_rows large_total region` | The same |
| `ID name` | `ID id`, which no later upload of that name will have |
| `PUT name block size`, then the block's bytes | What UPLOAD would, once the block is on disk |
| `NEXT name` | What UPLOAD would |
| `ESTIMATE name` | A report: `REGION blocks rows total margin region` for each region, and then `OVERALL blocks rows total margin` |
| `LARGE name` | `CUTOFF amount`, then `LISTED large_rows large_total region` for each region in the report's order, and then `END`. Without a cutoff, `CUTOFF none` and `END` |
| `WATCH name` | A report now, when it changes (four a second at most) and every 30 seconds, and `DONE` after the exact one |
| `FETCH name`, once it's complete | `FILE size`, then `PART size` and its bytes for the header and each block, and then `END sha256` |
| `FETCH name skip` | The same `FILE` and `END` lines, with parts that leave out the file's first `skip` bytes. A header or block that's wholly skipped gets no `PART`. A number beyond the file's size gets `ERR syntax` |
| `DROP name` | `OK` |

In a report, `blocks` and `rows` read as `counted/all`, and a figure that can't be given yet is `unknown`. In any request but UPLOAD and ID, `name@id` can stand for `name`, and gets `ERR missing` once that upload has been dropped. A block that wasn't asked for is refused. Requests can be pipelined, and UPLOAD and PUT are safe to repeat. Any reply line may instead be `ERR code message`, and src/refusal.stet lists the codes. After `ERR down`, try again later.

    > SIGNIN …
    < OK
    > UPLOAD tiny 0 1 14 1
    > region,amount
    > 1 11 a396d5476aaa414eb4a7cedbbc2618cd48f2739dca2a3d821ad23287de45f433 North
    < WANT 0
    > PUT tiny 0 11
    > North,12.5
    < DONE
    > ESTIMATE tiny
    < REGION 1/1 1/1 12.50 0.00 North
    < OVERALL 1/1 1/1 12.50 0.00

## What's proved
This section and the next two are the full account behind [What you can rely on](#what-you-can-rely-on). The rules here are about the server, and each group names the files that have its claims. `stet prove` proves them.

**Exact totals** (src/checking.stet, src/state_totals.stet)
- A block passes its check only if it's as listed (its size, hash, rows, region, and number and total of large rows), and ends a line or the file. Its total is then the sum of its rows' amounts.
- A block that's as listed always passes, if it's whole rows of UTF-8 CSV with valid amounts and no byte-order mark.
- An amount has only digits, signs and points, so never an exponent. One that's written as a report would write it, such as `-12.50`, is read at its exact value. The value of other spellings, such as `12.5`, is left to the standard library and to tests.
- The shuffle gives each listed block one turn, in its own region.
- Once every block has arrived, each region's total and the overall one are the sums of the amounts in the listed blocks, and so don't rest on the sender's word. Their margins are then zero. No margin is zero while one of its blocks is uncounted.

**Large payments and margins** (src/sample.stet, src/estimate.stet, src/listing.stet)
- Each amount is counted once, as large or as ordinary, by the cutoff. A region's listed large figures are the sums of its blocks'.
- While a region is partly counted, its total is its listed large total plus an estimate of the rest. That estimate is the mean of the ordinary amounts counted so far, times all its ordinary rows, to the nearest cent.
- A partly counted region's margin is unknown after one block. After more, it's known once two counted blocks have ordinary rows, and the counted rows are at least one and a half times those of the region's largest listed block. Until then it's unknown without a cutoff. With one, it's twice the cutoff for each ordinary row that's left, and at least a cent.

**Drawn order** (src/survey.stet, src/state_rules.stet)
- Blocks are counted only from the front of the line that they were drawn into, as soon as they can be, and each once. None that has arrived is forgotten.
- Given the same blocks and the same shuffle, the order of arrival and any repeats change no draw, total or margin.
- There's an overall estimate exactly when every region has a counted block.
- Among the regions that have blocks left, each turn goes to one that has had the fewest, until they've all had five.
- Whatever a request does, an upload's counts and totals change only when a block that was drawn arrives and passes its check. A listing, its shuffle and its sender are never edited.

**Replies** (src/report.stet, src/delivery.stet)
- A report shows each region's own counts and estimate beside its name, and the overall ones on its OVERALL line, to the cent. A sender is told `DONE` exactly when every block is counted, and a watcher never before then.
- The reply to `LARGE` has the upload's cutoff, and each region's listed large rows and total beside its name.
- A file is delivered only when every block is counted. What's sent is the listed header and then each listed block, in order, and `END` comes only after them all.
- `FETCH name skip` leaves out exactly the file's first `skip` bytes, and sends no empty part. A number beyond the file's size gets no `FILE` line and no parts.

**Keeping an upload** (src/uploading.stet, src/talk.stet)
- A block is checked, then saved and synced under its upload's id and its number, and then recorded in the store, before its PUT succeeds.
- No request is run before sign-in, and only the name that listed an upload can add to it or drop it. Checking the token and finding its name are only tested.
- Only UPLOAD, PUT and DROP change the store, and none changes what it has for another upload. Listing a name again changes nothing. A DROP that gives an id drops only the upload that has it.
- DROP and startup remove a whole folder of blocks only once the store has dropped its upload. UPLOAD removes only its own new folder, after a repeat or a refusal. The proofs don't rule out deleting or overwriting one block's file, so that's only tested.

**Where the proofs stop**
- They say nothing of a call that panics, and they take Stet's libraries on trust, including the store and the definition of CSV.
- "The listed block" means bytes with the listed SHA-256. That no other bytes have it is assumed, and so is that two uploads never get the same random id.
- The rules about stored data are proved of a new store and of each change. What an earlier version saved isn't checked against them, so a total that was counted then may include amounts with exponents.
- A request that's added later can't change the store or remove an upload's folder until it's named in a claim in src/talk.stet. Whoever names it there has to claim that it checks who is asking.

## What's checked as it runs
The program tests these things each time, and refuses to go on if one is wrong.
- Each block's hash, when it arrives and again when it's read from disk. The proofs above show that those checks are always made.
- That a listing and its shuffle are never edited, on every change, as well as being proved.
- That `watch --out` has all of a file, with the hash that follows `END`, before it saves it. It reads all of `FILE.part` back for that, and fails if the file's size, time or identity changes meanwhile. It can't notice a change in the instant between that and the rename or copy. That check is only tested.

## What's only tested
Tests cover the following, for the cases that they try. `stet test --scripts` runs them.
- Reading requests and listings (with their cutoffs and large figures) and passing them to the right function, that a header is one row, that a request other than DROP heeds the id that it gives, the block numbers in a `WANT` line, the hash after `END`, and the paths of blocks' files.
- That valid requests are accepted, apart from the check of a block, and that a block is refused if it wasn't asked for or isn't valid CSV.
- That the shuffle is fair, and that later turns follow size and variation.
- That an upload without a cutoff gets the answers that it did before there were cutoffs, apart from what short blocks do to its margins. test/end_to_end.py finishes one that the earlier build began, and compares each reply with that build's.
- Margins that are measured from the blocks' spread, the overall margin, and how near the estimates are to the truth. Two tests measure the trials above. Another has one mildly skewed file (sigma about 1, unsorted, in 4 regions and 400 small blocks), whose overall margin holds the truth at least 93% of the times that it's shown after 12, 40, 80 and 200 blocks. In src/state.tests, whose files have tails of short blocks, at most one upload in ten shows a margin that misses at any one look.
- That confirmed blocks survive crashes, power losses and full disks, that a restart changes no report, and that clients can act at the same time.
- That a listing which doesn't fit in memory is refused, and that a full server can still drop uploads, before a restart and after. test/full_memory.py fills the built program. What a listing takes was measured, and may change with Stet's store.
- All of `send`, `watch` and `drop`, including that the listing is true to the sender's file, noticing that the file has changed, the choice of a cutoff, carrying on from `FILE.part`, and that each keeps to one upload when it reconnects. test/end_to_end.py checks the built program against Python's own totals.
