# A Fair Sample First

A TCP server that gives reporters a first look at a spending file while it's still uploading. The sender lists the file's blocks, and the server asks for them at random within each region, giving more turns to large regions whose amounts vary most. It reports estimated totals with their margins all along. At the end the totals are exact, and it delivers the checked file.

## Running it
Build it with `stet build`, which writes tmp/main. The same program is the server and its clients.

    export TOKEN=$(od -An -N16 -tx1 /dev/urandom | tr -d ' ')
    TOKENS=ann:$TOKEN tmp/main serve --listen 127.0.0.1:7400 --data data &

    awk 'BEGIN { print "region,amount"; split("North South West", names)
      for (r = 1; r <= 3; r++) for (i = 0; i < 3000000 / r; i++)
        printf "%s,%.2f\n", names[r], -log(1 - rand()) * 10 ^ r }' > tmp/spending.csv

    tmp/main send spending --server 127.0.0.1:7400 --file tmp/spending.csv &
    # The sender reads the whole file first, and `watch` fails until it's been listed.
    until tmp/main watch spending --server 127.0.0.1:7400 --out tmp/copy.csv; do sleep 1; done
    tmp/main drop spending --server 127.0.0.1:7400

`watch` prints a table each time the sample has grown, such as:

    region      rows counted             total  margin (95%)
    North     304792/3000000     30,012,236.54    106,330.29
    South     139848/1500000    149,809,532.24    804,218.29
    West      931338/1000000  1,000,361,378.40    537,757.54
    overall  1375978/5500000  1,180,183,147.18    973,270.96

The file is UTF-8 CSV with a header, grouped by region. `--region-column` and `--amount-column` name its columns. `send` and `watch` reconnect by themselves, and running `send` again resumes.

TOKENS holds `name:token` pairs, with commas between them. Any token may read any upload. There's no TLS, so use a tunnel on a network that you don't trust. The data folder has the store and, in blocks/, the files' bytes, so a backup needs both.

## How it estimates
- **Draws.** Each region's blocks are shuffled once. Every region gets five turns. After that, three turns in four go where they would narrow the overall margin most (Neyman's allocation), and the fourth goes by rows alone.
- **Order.** Up to 16 drawn blocks wait in one line. Only the front one can be counted, and then one more is drawn. So the order of arrival changes neither the draws nor the estimates.
- **Totals.** A region's total is its sample's mean amount times its rows. There's none until a block is counted, and no margin until two are.
- **Margins** aim at 95% confidence, from how much whole blocks differ. They're widened for mild skew, and very wide at first.

**The 95% holds only for mildly skewed amounts, in rows that aren't sorted by amount.** An estimate can't see a huge payment that hasn't been drawn. If a few rows hold much of a region's money, its total usually runs low and its margin is too narrow, until they arrive. Such a region also seems to vary less, and so gets fewer turns. Sorting by amount makes this much worse, because it puts the largest payments in one block, so send a file in some other order if you can.

These trials have 10 regions, each with 200 blocks of 200 lognormal amounts. Each row is 20 files, uploaded 50 times each, with one look when a quarter of the blocks were counted. The largest 1% of payments hold about 9% of the money at sigma 1, 37% at sigma 2 and 57% at sigma 2.5.

| Sigma | Rows in a region | The overall margin held the truth | In the worst file | Mean error of the total | Median margin |
|-|-|-:|-:|-:|-:|
| 1 | in random order | 97% | 94% | 0.0% | 0.8% |
| 2 | in random order | 91% | 80% | -0.8% | 3.4% |
| 2.5 | in random order | 78% | 54% | -3.1% | 6.1% |
| 1 | sorted by amount | 85% | 78% | -3.1% | 9.1% |
| 2 | sorted by amount | 38% | 30% | -21.9% | 17.9% |
| 2.5 | sorted by amount | 24% | 16% | -37.1% | 18.7% |

These say nothing of a single region's margin, of real spending, or of every look in a long watch. Only an exact total is certain.

## The protocol
A line is words with single spaces between them. Amounts have two decimal places. Blocks and columns count from 0.

| The client sends | The server replies |
|-|-|
| `SIGNIN token`, first | `OK` |
| `UPLOAD name region_column amount_column header_size blocks`, then the header's bytes, then a line `rows size sha256 region` for each block in the file's order | `WANT block…`, with the drawn blocks that haven't arrived, or `DONE` |
| `PUT name block size`, then the block's bytes | The same, once the block is on disk |
| `NEXT name` | The same |
| `ESTIMATE name` | A report: `REGION blocks rows total margin region` for each region, and then `OVERALL blocks rows total margin` |
| `WATCH name` | A report now, when it changes (four a second at most) and every 30 seconds, and `DONE` after the exact one |
| `FETCH name`, once it's complete | `FILE size`, then `PART size` and its bytes for the header and each block, and then `END sha256` |
| `DROP name` | `OK` |

In a report, `blocks` and `rows` read as `counted/all`, and a figure that can't be given yet is `unknown`. Requests can be pipelined, and UPLOAD and PUT are safe to repeat. Any reply line may instead be `ERR code message`, and src/refusal.stet lists the codes. After `ERR down`, try again later.

    > SIGNIN …
    < OK
    > UPLOAD tiny 0 1 14 1
    > region,amount
    > 1 11 a396d5476aaa414eb4a7cedbbc2618cd48f2739dca2a3d821ad23287de45f433 North
    < WANT 0
    > PUT tiny 0 11
    > North,12.5
    < DONE
    > ESTIMATE tiny
    < REGION 1/1 1/1 12.50 0.00 North
    < OVERALL 1/1 1/1 12.50 0.00

A name is up to 100 letters, digits, dots, dashes and underscores. A file can have 100,000 blocks of up to 16 MiB, 1,000 regions with names of up to 200 bytes, and a header of 64 KiB. Each sender can keep 100 uploads and 2 TiB.

## What's proved
In the sampling (src/survey.stet and the modules that it uses):
- Blocks are counted only from the front of the line that they were drawn into, and as soon as they can be.
- However blocks arrive or repeat, the cents counted for a region are the sum of its first blocks in drawn order, each once.
- There's an overall estimate exactly when every region has a counted block.
- A margin is zero exactly when all the blocks behind it are counted, and its total is then exactly their sum.

In the server:
- The check of a block passes only if it has the size, hash and number of rows that the check was given. A block is saved only after that check, and counted only after it's saved.
- Reading a block back from disk never gives bytes without the hash that was asked for.
- No request is run before sign-in. The stored state gives a block its place, or drops an upload, only under its sender's name, and gives out a file's listing for delivery only when every block is counted.

These say nothing of a call that panics, and they take the store's library on trust. That a listing and its shuffle are never edited is checked on every change.

## What's only tested
- Reading amounts from CSV, matching a block to its entry in the listing and its turn, and wording the figures in a report.
- That each request passes the right user, block and listing to the functions above, and that they accept what they should.
- That the shuffle is fair, that turns follow size and variation, and that the order of arrival changes no later draw.
- The estimates and margins before the end. One test measures the table above. Another has one mildly skewed file (sigma about 1, unsorted, in 4 regions and 400 small blocks), whose overall margin holds the truth at least 93% of the time after 12, 40, 80 and 200 blocks.
- That confirmed blocks survive crashes, power losses and full disks, and that clients can act at the same time.
- That the delivered file is the one that was sent, and all of `send`, `watch` and `drop`. test/end_to_end.py checks the built program against Python's own totals.
