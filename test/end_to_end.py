#!/usr/bin/env python3
"""Runs the built server and its commands on real sockets and files, at the largest sizes that are
quick. Python's csv, decimal and hashlib say what the answers should be."""
import csv
import decimal
import filecmp
import hashlib
import math
import os
import pathlib
import random
import select
import socket
import subprocess
import tarfile
import tempfile
import time

from harness import HEADER, PORT, Client, Listing, Server


def write_spending(path):
    rng = random.Random(1)
    with open(path, "w", newline="", encoding="utf-8") as file:
        writer = csv.writer(file)
        writer.writerow(["payee", "region", "amount"])
        for region, rows, scale in [("North", 90_000, 4), ("Côte, Sud", 40_000, 8), ("West", 70_000, 6), ("Isle", 3, 2)]:
            for _ in range(rows):
                cents = int(rng.lognormvariate(scale, 1) * 100) * rng.choice([1] * 19 + [-1])
                payee = rng.choice(["Acme", 'The "Best", Ltd', "two\nlines"])
                writer.writerow([payee, region, decimal.Decimal(cents).scaleb(-2)])


def true_totals(path):
    totals = {}
    with open(path, newline="", encoding="utf-8") as file:
        for row in csv.DictReader(file):
            totals[row["region"]] = totals.get(row["region"], 0) + decimal.Decimal(row["amount"])
    return totals


def true_large(path):
    """Returns the reply to LARGE that the default cutoff should give."""
    with open(path, newline="", encoding="utf-8") as file:
        rows = [(row["region"], decimal.Decimal(row["amount"])) for row in csv.DictReader(file)]
    candidates = (digit * 10**power for power in range(17) for digit in (1, 2, 5))
    cutoff = next(c for c in candidates if 20 * sum(abs(amount) >= c for _, amount in rows) <= len(rows))
    large = {region: [] for region, _ in rows}
    for region, amount in rows:
        if abs(amount) >= cutoff:
            large[region].append(amount)
    return [f"CUTOFF {cutoff}.00"] + [f"LISTED {len(each)} {sum(each):.2f} {region}" for region, each in large.items()]


def check_upload_that_is_cut_off(server):
    write_spending("spending.csv")
    first = server.start_command("send", "spending", "--file", "spending.csv")
    deadline = time.monotonic() + 60
    while (report := Client().estimate("spending")) is None or report[-1][3] == "unknown":
        assert time.monotonic() < deadline
        time.sleep(0.01)

    server.crash_and_restart()

    # The first sender reconnects by itself, and then races a second one.
    second = server.start_command("send", "spending", "--file", "spending.csv")
    watch = server.start_command("watch", "spending", "--out", "copy.csv")
    assert [command.wait(120) for command in (first, second, watch)] == [0, 0, 0]
    assert filecmp.cmp("spending.csv", "copy.csv", shallow=False)

    totals = true_totals("spending.csv")
    *regions, overall = Client().estimate("spending")
    assert {words[5]: words[3:5] for words in regions} == {name: [str(total), "0.00"] for name, total in totals.items()}
    assert overall[2:] == ["200003/200003", str(sum(totals.values())), "0.00"]
    assert Client().large("spending") == true_large("spending.csv")


def check_download_on_a_poor_line(server, name, file):
    """Passes on only the first 12 MB of each connection's replies, which is less than a part."""
    limit, passed = 12_000_000, 0
    with socket.create_server(("127.0.0.1", 0)) as listener:
        listener.settimeout(60)
        port = listener.getsockname()[1]
        watch = server.start_command("watch", name, "--out", "poor.csv", port=port, stdout=subprocess.PIPE)
        for _ in range(len(file) // limit + 1):
            with listener.accept()[0] as near, socket.create_connection(("127.0.0.1", PORT)) as far:
                left = limit
                while left > 0:
                    source = select.select([near, far], [], [], 60)[0][0]
                    if not (data := source.recv(min(left, 1 << 16))):
                        break
                    (near if source is far else far).sendall(data)
                    left -= len(data) if source is far else 0
                passed += limit - left
    said = watch.communicate(timeout=60)[0].splitlines()
    assert watch.returncode == 0 and pathlib.Path("poor.csv").read_bytes() == file
    assert passed < len(file) + 1_000 and not os.path.exists("poor.csv.part")
    assert [line[:26] for line in said[-3:-1]] == ["resuming after byte 11,999", "resuming after byte 23,999"]
    assert said[-1] == f"saved the file, whose SHA-256 is {hashlib.sha256(file).hexdigest()}"


def check_largest_blocks(server):
    rows = (16 << 20) // 4
    blocks = [b"a,7\n" * rows, b"b," + b"0" * ((16 << 20) - 4) + b"1\n"]
    client = Client()
    assert client.upload("wide", Listing(blocks)) == "WANT 0 1"
    assert [client.put("wide", i, block) for i, block in enumerate(blocks)] == ["WANT 1", "DONE"]
    assert client.estimate("wide")[-1][3:] == [f"{7 * rows + 1}.00", "0.00"]

    assert server.run_command("watch", "wide", "--out", "wide.csv") == 0
    with open("wide.csv", "rb") as file:
        assert file.read() == HEADER + b"".join(blocks)

    check_download_on_a_poor_line(server, "wide", HEADER + b"".join(blocks))

    commas = b"a" + b"," * ((16 << 20) - 2) + b"\n"
    assert client.upload("commas", Listing([commas])) == "WANT 0"
    assert client.put("commas", 0, commas).startswith("ERR csv")


def check_last_blank_line(server):
    rows = (b"N," + b"0" * 1_017 + b"1.00\n") * 16_384
    for name, file, blocks in [("full", HEADER + rows, "1/1"), ("blank", HEADER + rows + b"\n", "2/2")]:
        pathlib.Path("in.csv").write_bytes(file)
        assert server.run_command("send", name, "--file", "in.csv", "--block-bytes", "16777216") == 0
        assert Client().estimate(name)[-1][1:] == [blocks, "16384/16384", "16384.00", "0.00"]
        assert server.run_command("watch", name, "--out", "out.csv") == 0 and pathlib.Path("out.csv").read_bytes() == file


def check_kinds_of_out(server):
    """Limits, modes, links and devices are real only here."""
    client, file = Client(), HEADER + b"a,5\n"
    assert client.upload("kinds", Listing([b"a,5\n"])) == "WANT 0" and client.put("kinds", 0, b"a,5\n") == "DONE"

    def watch(out):
        return server.run_command("watch", "kinds", "--out", out)

    private, link = pathlib.Path("private.csv"), pathlib.Path("link.csv")
    private.touch(0o600)
    link.symlink_to(private)
    for out in [private, link]:
        private.write_bytes(b"an earlier file")
        pathlib.Path(f"{out}.part").write_bytes(file[:5])
        assert watch(out) == 0 and private.read_bytes() == file and not os.path.exists(f"{out}.part")
        assert link.is_symlink() and private.stat().st_mode & 0o777 == 0o600

    for name, start in [("begun.csv", file[:5]), ("unbegun.csv", None)]:
        if start:
            pathlib.Path(f"{name}.part").write_bytes(start)
        os.symlink(f"{name}.part", name)
        assert watch(name) == 0 and pathlib.Path(name).read_bytes() == file and not os.path.lexists(f"{name}.part")

    # The pipe comes first, so that a build which would replace /dev/null is never given it.
    os.mkfifo("pipe")
    assert watch("pipe") == 1 and pathlib.Path("pipe").is_fifo() and not os.path.exists("pipe.part")
    assert watch("/dev/null") == 0

    os.symlink(private, "planted.csv.part")
    assert watch("planted.csv") == 1 and private.read_bytes() == file

    with tempfile.TemporaryDirectory() as elsewhere:
        folder = pathlib.Path(elsewhere).resolve()
        while len(folder.parents) <= 32:
            assert watch(folder / "copy.csv") == 0 and (folder / "copy.csv").read_bytes() == file
            folder /= ".a"
            folder.mkdir()


def check_largest_listing(server):
    blocks = [b"%0200d,%d\n" % (i % 1_000, i) for i in range(100_000)]
    client = Client()
    reply = client.upload("long", Listing(blocks))
    for _ in range(50):
        number = int(reply.split()[1])
        reply = client.put("long", number, blocks[number])

    report = client.estimate("long")
    assert len(report) == 1_001 and report[-1][1:] == ["50/100000", "50/100000", "unknown", "unknown"]
    assert client.ask("DROP long") == "OK"


def check_largest_with_a_cutoff(server):
    client = Client()
    rows = (16 << 20) // 8
    block = b"a,7\na,2\n" * rows
    assert client.upload("mixed", Listing([block], "5.00", [f"{rows} {7 * rows}.00"])) == "WANT 0"
    assert client.put("mixed", 0, block) == "DONE"
    assert client.estimate("mixed")[-1][3:] == [f"{9 * rows}.00", "0.00"]

    # Every figure is as far from zero as it can be.
    highest, lowest = "92233720368547758.07", decimal.Decimal("-92233720368547758.08")
    start = f"{2**24} 1 {'0' * 64} {2**24} {lowest * 2**24}"
    lines = "".join(f"{start} {i % 1_000:0200}\n" for i in range(100_000)).encode()
    assert client.ask(f"UPLOAD vast 0 1 {len(HEADER)} 100000 {highest}", HEADER + lines).startswith("WANT")
    total = -(2**63) * 2**24
    assert client.large("vast") == [f"CUTOFF {highest}"] + [f"LISTED {100 << 24} {total}.00 {i:0200}" for i in range(1_000)]

    watch = server.start_command("watch", "vast", stdout=subprocess.PIPE)
    table = [watch.stdout.readline() for _ in range(1_003)]
    assert table[-1].startswith("Payments of 92,233,720,368,547,758.07 or more")
    watch.kill()
    assert client.ask("DROP vast") == "OK"


def check_many_watchers(server):
    sender = Client()
    assert sender.upload("news", Listing([b"a,5\n"])) == "WANT 0"
    watchers = [Client() for _ in range(100)]
    for watcher in watchers:
        assert watcher.ask("WATCH news") == "REGION 0/1 0/1 unknown unknown a"

    assert sender.put("news", 0, b"a,5\n") == "DONE"
    for watcher in watchers:
        while (line := watcher.line()) != "OVERALL 1/1 1/1 5.00 0.00":
            assert line.startswith(("REGION", "OVERALL"))
        assert watcher.line() == "DONE"


def refused_midway(server, file, replies, refusal):
    """Plays a server that refuses `send` partway through a long request, and then closes without
    reading the rest, as the real one does on a slow link. Returns the first thing that `send` says."""
    with open("refused.csv", "wb") as out:
        out.write(file)
    with socket.create_server(("127.0.0.1", 0)) as listener:
        listener.settimeout(60)
        listener.setsockopt(socket.SOL_SOCKET, socket.SO_RCVBUF, 4096)
        words = ["send", "f", "--file", "refused.csv", "--block-bytes", "1", "--large", "none"]
        send = server.start_command(*words, port=listener.getsockname()[1], stderr=subprocess.PIPE)
        with listener.accept()[0] as peer, peer.makefile("rb") as stream:
            peer.sendall(replies.encode())
            stream.read(10_000)
            peer.sendall(f"ERR {refusal}\n".encode())
            time.sleep(0.5)
    said = send.stderr.readline()
    send.kill()
    return said


def check_refusal_while_sending(server):
    one_block = HEADER + b"a," + b"0" * (15 << 20) + b"\n"
    long_listing = HEADER + (b"a" * 100 + b",1\n") * 100_000
    found = f"OK\nWANT 0\nID {'0f' * 16}\n"
    for file, replies in [
        (long_listing, "OK\n"),
        (one_block, found + "WANT 0\n"),
        (one_block, found + "WANT 0\n" * 16),  # The refusal is behind replies that aren't read yet.
    ]:
        for code, start in [("checksum", "error: the server refused"), ("down", "the server says")]:
            said = refused_midway(server, file, replies, f"{code} the reason")
            assert said == f'{start}: "the reason"\n', (replies, code, said)


# The last build before there were cutoffs wrote data.tar.gz. It has the listing "forty" with no block
# put, and "begun" with six counted and two waiting. replies.txt is how that build finished "begun".
BEFORE_CUTOFFS = pathlib.Path(__file__).parent / "before_cutoffs"
FORTY_ROWS = b"North,3.00\n" * 37 + b"North,20.00\nNorth,50.00\nNorth,-700.00\n"
BEGUN_BLOCKS = [
    b"".join(b"%d,%d.25\n" % (i // 14, (i * 37 + row * 11) % 101 * 3 ** (i // 14) - 20) for row in range(i % 4 + 1))
    for i in range(40)
]


def finish_begun(client):
    """Returns each WANT and each report."""
    lines = [client.upload("begun", Listing(BEGUN_BLOCKS))]
    while lines[-1] != "DONE":
        number = int(lines[-1].split()[1])
        lines.append(" | ".join(" ".join(words[1:5]) for words in client.estimate("begun")))
        lines.append(client.put("begun", number, BEGUN_BLOCKS[number]))
    return lines


def check_against_earlier_report(report, earlier):
    """Only margins may differ from that build's, which took every block for a full one of 4 rows."""
    t = [12.706, 4.303, 3.182, 2.776, 2.571]
    now, then = ([line.split() for line in each.split(" | ")] for each in (report, earlier))
    assert [words[:3] for words in now] == [words[:3] for words in then]
    margins = []
    for blocks, rows, _, margin in then[:-1]:
        counted, full = int(blocks.split("/")[0]), math.floor(int(rows.split("/")[0]) / 4 + 0.5)
        is_known = full >= 2 or margin == "0.00"
        margins.append(float(margin) * t[(full - 1) // 3] / t[(counted - 1) // 3] if is_known else None)
    margins.append(None if None in margins else math.hypot(*margins))
    for words, margin in zip(now, margins):
        # That build's margin was rounded up to a cent, and it's been widened up to four times.
        assert words[3] == "unknown" if margin is None else abs(float(words[3]) - margin) <= 0.05, (report, earlier)


def check_data_from_before_cutoffs(server):
    server.stop()
    with tarfile.open(BEFORE_CUTOFFS / "data.tar.gz") as archive:
        archive.extractall("earlier")
    server.data = "earlier"
    server.start()
    replies, earlier = finish_begun(Client()), (BEFORE_CUTOFFS / "replies.txt").read_text().splitlines()
    assert len(replies) == len(earlier) and replies[::2] == earlier[::2]
    for report, earlier_report in zip(replies[1::2], earlier[1::2]):
        check_against_earlier_report(report, earlier_report)

    pathlib.Path("forty.csv").write_bytes(HEADER + FORTY_ROWS)
    assert server.run_command("send", "forty", "--file", "forty.csv") == 0
    assert Client().large("forty") == ["CUTOFF none"]
    watch = server.start_command("watch", "forty", stdout=subprocess.PIPE)
    shown = watch.communicate(timeout=60)[0]
    assert watch.returncode == 0 and shown.splitlines() == [
        "region   rows counted    total  margin",
        "North           40/40  -519.00   exact",
        "overall         40/40  -519.00   exact",
        "",
    ]


def main():
    with Server("data") as server:
        for check in [
            check_upload_that_is_cut_off,
            check_largest_blocks,
            check_last_blank_line,
            check_kinds_of_out,
            check_largest_listing,
            check_largest_with_a_cutoff,
            check_many_watchers,
            check_refusal_while_sending,
            check_data_from_before_cutoffs,
        ]:
            began = time.monotonic()
            check(server)
            print(f"{check.__name__}: {time.monotonic() - began:.1f} s")

        server.stop()


main()
