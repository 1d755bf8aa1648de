#!/usr/bin/env python3
"""Fills the built server's memory with listings. A simulated server has no memory limit."""
import concurrent.futures
import contextlib
import hashlib
import os
import socket
import subprocess
import tempfile

PROGRAM, PORT = os.environ["PROGRAM"], int(os.environ["PORT"])
HEADER = b"region,amount\n"
ANN, BOB = 0, 1
TOKENS = [f"a-token-just-for-this-test-{user}" for user in range(20)]


class Server:
    def __init__(self, memory, data):
        tokens = ",".join(f"user{user}:{token}" for user, token in enumerate(TOKENS))
        self.env, self.data = dict(os.environ, TOKENS=tokens, STET_MEMORY=memory), data
        self.start()

    def start(self):
        words = [PROGRAM, "serve", "--listen", f"127.0.0.1:{PORT}", "--data", self.data]
        self.process = subprocess.Popen(words, env=self.env, stdout=subprocess.PIPE)
        assert self.process.stdout.readline().startswith(b"listening")

    def stop(self):
        self.process.kill()
        self.process.wait()

    def restart(self):
        self.stop()
        self.start()


@contextlib.contextmanager
def new_server(memory):
    with tempfile.TemporaryDirectory() as data:
        server = Server(memory, data)
        try:
            yield server
        finally:
            server.stop()


def ask(user, line, body=b""):
    """Returns the reply's first word, with its code if it's an error."""
    with socket.create_connection(("127.0.0.1", PORT), timeout=60) as peer, peer.makefile("rb") as stream:
        peer.sendall(f"SIGNIN {TOKENS[user]}\n{line}\n".encode() + body)
        assert stream.readline() == b"OK\n"
        words = stream.readline().decode().split()
        return " ".join(words[:2]) if words[0] == "ERR" else words[0]


class Listing:
    def __init__(self, blocks):
        lines = (b"1 %d %s %s\n" % (len(block), hashlib.sha256(block).hexdigest().encode(), block.split(b",")[0]) for block in blocks)
        self.blocks, self.body = blocks, HEADER + b"".join(lines)

    def upload(self, user, name):
        return ask(user, f"UPLOAD {name} 0 1 {len(HEADER)} {len(self.blocks)}", self.body)


def upload_tiny(user, name):
    tiny = Listing([b"North,12.50\n", b"South,3.00\n"])
    assert tiny.upload(user, name) == "WANT"
    assert [ask(user, f"PUT {name} {i} {len(block)}", block) for i, block in enumerate(tiny.blocks)] == ["WANT", "DONE"]


def check_largest_listings(memory):
    listing = Listing([b"R%d,1.00\n" % (i % 10) for i in range(100_000)])
    with new_server(memory) as server:
        listed = 0
        for restarts, dropped in [(False, [0, 1, 2]), (True, [3, 4, 5])]:
            while (reply := listing.upload(ANN, listed)) == "WANT":
                listed += 1
            assert listed >= 20 and reply == "ERR down", (listed, reply)

            if restarts:
                server.restart()
            assert [ask(ANN, f"DROP {name}") for name in dropped] == ["OK"] * 3
            upload_tiny(BOB, f"tiny-{restarts}")
            assert listing.upload(ANN, f"more-{restarts}") == "WANT"


def check_any_listings(memory, blocks, regions):
    """Whatever fills the server, and however many list at once, each is answered, and what was
    accepted can be resumed and dropped."""
    listing = Listing([b"%0200d,1\n" % (i % regions) for i in range(blocks)])
    with new_server(memory) as server, concurrent.futures.ThreadPoolExecutor(8) as pool:

        def upload(name):
            reply = listing.upload(name % len(TOKENS), name)
            assert reply in ("WANT", "ERR down"), reply
            return reply == "WANT"

        def fill(names):
            while upload(name := max(names, default=0) + 1):
                names.append(name)
            return names

        names = fill([name for name, fits in enumerate(pool.map(upload, range(16))) if fits])
        assert names
        server.restart()
        assert upload(names[0]) and not any(pool.map(upload, range(10_000, 10_008)))
        assert set(pool.map(lambda name: ask(name % len(TOKENS), f"DROP {name}"), names)) == {"OK"}
        assert len(fill([])) == len(names)


# A list that's just over a power of two long takes the most memory when it's read back.
for blocks, regions in [(100_000, 1_000), (65_537, 1), (32_768, 1), (4_097, 10), (1_000, 1_000)]:
    check_any_listings("256M", blocks, regions)

for memory in ["512M", "1G"]:
    check_largest_listings(memory)
