#!/usr/bin/env python3
"""Fills the built server's memory with listings. A simulated server has no memory limit."""
import contextlib
import hashlib
import os
import socket
import subprocess
import tempfile

PROGRAM, PORT = os.environ["PROGRAM"], int(os.environ["PORT"])
HEADER = b"region,amount\n"
ANN, BOB = 0, 1
TOKENS = [f"a-token-just-for-this-test-{user}" for user in range(2)]


class Server:
    def __init__(self, memory, data):
        tokens = ",".join(f"user{user}:{token}" for user, token in enumerate(TOKENS))
        self.env, self.data = dict(os.environ, TOKENS=tokens, STET_MEMORY=memory), data
        self.start()

    def start(self):
        words = [PROGRAM, "serve", "--listen", f"127.0.0.1:{PORT}", "--data", self.data]
        self.process = subprocess.Popen(words, env=self.env, stdout=subprocess.PIPE)
        assert self.process.stdout.readline().startswith(b"listening")

    def stop(self):
        self.process.kill()
        self.process.wait()

    def restart(self):
        self.stop()
        self.start()


@contextlib.contextmanager
def new_server(memory):
    with tempfile.TemporaryDirectory() as data:
        server = Server(memory, data)
        try:
            yield server
        finally:
            server.stop()


def ask(user, line, body=b""):
    """Returns the reply's first word, with its code if it's an error."""
    with socket.create_connection(("127.0.0.1", PORT), timeout=60) as peer, peer.makefile("rb") as stream:
        peer.sendall(f"SIGNIN {TOKENS[user]}\n{line}\n".encode() + body)
        assert stream.readline() == b"OK\n"
        words = stream.readline().decode().split()
        return " ".join(words[:2]) if words[0] == "ERR" else words[0]


class Listing:
    def __init__(self, blocks):
        lines = (b"1 %d %s %s\n" % (len(block), hashlib.sha256(block).hexdigest().encode(), block.split(b",")[0]) for block in blocks)
        self.blocks, self.body = blocks, HEADER + b"".join(lines)

    def upload(self, user, name):
        return ask(user, f"UPLOAD {name} 0 1 {len(HEADER)} {len(self.blocks)}", self.body)


def upload_tiny(user, name):
    tiny = Listing([b"North,12.50\n", b"South,3.00\n"])
    assert tiny.upload(user, name) == "WANT"
    assert [ask(user, f"PUT {name} {i} {len(block)}", block) for i, block in enumerate(tiny.blocks)] == ["WANT", "DONE"]


def check_largest_listings(memory, restarts):
    listing = Listing([b"R%d,1.00\n" % (i % 10) for i in range(100_000)])
    with new_server(memory) as server:
        fitted = 0
        while (reply := listing.upload(ANN, fitted)) == "WANT":
            fitted += 1
        assert fitted >= 20 and reply == "ERR down", (fitted, reply)

        if restarts:
            server.restart()
        assert [ask(ANN, f"DROP {name}") for name in range(3)] == ["OK"] * 3
        upload_tiny(BOB, "tiny")
        assert listing.upload(ANN, "more") == "WANT"


for memory in ["512M", "1G"]:
    for restarts in [True, False]:
        check_largest_listings(memory, restarts)
