"""What the scripts here share: the built program's server and commands, and a client of its protocol."""
import hashlib
import os
import socket
import subprocess

PROGRAM, PORT = os.environ["PROGRAM"], int(os.environ["PORT"])
ADDRESS = f"127.0.0.1:{PORT}"
HEADER = b"region,amount\n"
USERS = ["ann", "bob", *(f"user{number}" for number in range(2, 20))]


def token_of(user):
    return f"a-token-just-for-this-test-{user}"


class Server:
    """Runs for a `with` block, whose end kills it and any command that it started."""

    def __init__(self, data, memory=None):
        tokens = ",".join(f"{user}:{token_of(user)}" for user in USERS)
        self.env = dict(os.environ, TOKENS=tokens, TOKEN=token_of("ann"))
        if memory:
            self.env["STET_MEMORY"] = memory
        self.data, self.children = data, []

    def __enter__(self):
        self.start()
        return self

    def __exit__(self, *_):
        for child in self.children:
            child.kill()
            child.wait()

    def _run(self, words, **options):
        self.children.append(subprocess.Popen([PROGRAM, *words], env=self.env, text=True, **options))
        return self.children[-1]

    def start(self):
        self.process = self._run(["serve", "--listen", ADDRESS, "--data", self.data], stdout=subprocess.PIPE)
        assert self.process.stdout.readline().startswith("listening")

    def stop(self):
        self.process.terminate()
        assert self.process.wait(10) == 0

    def crash_and_restart(self):
        self.process.kill()
        self.process.wait()
        self.start()

    def start_command(self, *words, port=PORT, stdout=subprocess.DEVNULL, stderr=None):
        """Starts `send`, `watch` or `drop` as ann. A test that stands in for the server gives its own port."""
        return self._run([*words, "--server", f"127.0.0.1:{port}"], stdout=stdout, stderr=stderr)

    def run_command(self, *words):
        """Returns the exit code."""
        return self.start_command(*words).wait(60)


class Listing:
    """With a cutoff, `figures` has each block's large rows and total."""

    def __init__(self, blocks, cutoff=None, figures=None):
        lines = []
        for i, block in enumerate(blocks):
            start = b"%d %d %s" % (block.count(b"\n"), len(block), hashlib.sha256(block).hexdigest().encode())
            large = [figures[i].encode()] if cutoff else []
            lines.append(b" ".join([start, *large, block.split(b",", 1)[0]]) + b"\n")
        self.arguments = f"0 1 {len(HEADER)} {len(blocks)}" + (f" {cutoff}" if cutoff else "")
        self.body = HEADER + b"".join(lines)


class Client:
    """A connection that has signed in. It's closed when it's no longer used."""

    def __init__(self, user="ann"):
        with socket.create_connection(("127.0.0.1", PORT), timeout=60) as peer:
            self.stream = peer.makefile("rwb")
        assert self.ask(f"SIGNIN {token_of(user)}") == "OK"

    def ask(self, line, body=b""):
        """Returns the reply's first line."""
        self.stream.write(line.encode() + b"\n" + body)
        self.stream.flush()
        return self.line()

    def line(self):
        return self.stream.readline().decode().removesuffix("\n")

    def upload(self, name, listing):
        return self.ask(f"UPLOAD {name} {listing.arguments}", listing.body)

    def put(self, name, number, block):
        return self.ask(f"PUT {name} {number} {len(block)}", block)

    def large(self, name):
        """Returns the lines before END."""
        lines = [self.ask(f"LARGE {name}")]
        while (line := self.line()) != "END":
            assert line.startswith("LISTED"), (lines[0], line)
            lines.append(line)
        return lines

    def estimate(self, name):
        """Returns each line's words, or none if there's no such upload."""
        lines = [self.ask(f"ESTIMATE {name}")]
        if lines[0].startswith("ERR missing"):
            return None
        while not lines[-1].startswith("OVERALL"):
            assert lines[-1].startswith("REGION"), lines[-1]
            lines.append(self.line())
        return [line.split(" ", 5) for line in lines]
