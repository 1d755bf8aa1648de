#!/usr/bin/env python3
"""Fills the built server's memory with listings. A simulated server has no memory limit."""
import concurrent.futures
import contextlib
import tempfile

from harness import USERS, Client, Listing, Server


@contextlib.contextmanager
def new_server(memory):
    with tempfile.TemporaryDirectory() as data, Server(data, memory) as server:
        yield server


def is_accepted(user, name, listing):
    reply = Client(user).upload(name, listing)
    assert reply.startswith(("WANT ", "ERR down ")), reply
    return reply.startswith("WANT ")


def upload_tiny(user, name):
    blocks = [b"North,12.50\n", b"South,3.00\n"]
    assert is_accepted(user, name, Listing(blocks))
    assert [Client(user).put(name, i, block) for i, block in enumerate(blocks)] == ["WANT 1", "DONE"]


def check_largest_listings(memory):
    listing = Listing([b"R%d,1.00\n" % (i % 10) for i in range(100_000)])
    with new_server(memory) as server:
        listed = 0
        for restarts, dropped in [(False, [0, 1, 2]), (True, [3, 4, 5])]:
            while is_accepted("ann", listed, listing):
                listed += 1
            assert listed >= 20, listed

            if restarts:
                server.crash_and_restart()
            assert [Client().ask(f"DROP {name}") for name in dropped] == ["OK"] * 3
            upload_tiny("bob", f"tiny-{restarts}")
            assert is_accepted("ann", f"more-{restarts}", listing)


def check_any_listings(memory, blocks, regions):
    """Whatever fills the server, and however many list at once, each is answered, and what was
    accepted can be resumed and dropped."""
    listing = Listing([b"%0200d,1\n" % (i % regions) for i in range(blocks)])
    with new_server(memory) as server, concurrent.futures.ThreadPoolExecutor(8) as pool:

        def sender_of(name):
            return USERS[name % len(USERS)]

        def upload(name):
            return is_accepted(sender_of(name), name, listing)

        def fill(names):
            while upload(name := max(names, default=0) + 1):
                names.append(name)
            return names

        names = fill([name for name, fits in enumerate(pool.map(upload, range(16))) if fits])
        assert names
        server.crash_and_restart()
        assert upload(names[0]) and not any(pool.map(upload, range(10_000, 10_008)))
        assert set(pool.map(lambda name: Client(sender_of(name)).ask(f"DROP {name}"), names)) == {"OK"}
        assert len(fill([])) == len(names)


# A list that's just over a power of two long takes the most memory when it's read back.
for blocks, regions in [(100_000, 1_000), (65_537, 1), (32_768, 1), (4_097, 10), (1_000, 1_000)]:
    check_any_listings("256M", blocks, regions)

for memory in ["512M", "1G"]:
    check_largest_listings(memory)
