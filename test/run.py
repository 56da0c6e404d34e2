#!/usr/bin/env python3
"""Runs the built server at its largest size, over real sockets, through a kill, and out of connections.

The test runner starts this in an empty folder, and sets PROGRAM and PORT.
"""
import os
import resource
import shutil
import socket
import subprocess
import time
from concurrent.futures import ThreadPoolExecutor

PORT = int(os.environ["PORT"])
COMMAND = [os.environ["PROGRAM"], "--listen", f"127.0.0.1:{PORT}", "--soak-table", "soak.txt", "--test-clock"]
TOKEN = os.urandom(16).hex()
MAX_SESSIONS, MAX_PIECES = 200, 2000


def start_server(max_files=None, data="data"):
    server = subprocess.Popen(
        COMMAND,
        env={**os.environ, "STEWARDS": f"sam:{TOKEN}", "DATA": data},
        stdout=subprocess.PIPE,
        preexec_fn=max_files and (lambda: resource.setrlimit(resource.RLIMIT_NOFILE, (max_files, max_files))),
    )
    assert server.stdout.readline().startswith(b"listening on"), "the server didn't start"
    return server


class Client:
    def __init__(self):
        self.socket = socket.create_connection(("127.0.0.1", PORT), timeout=60)
        self.stream = self.socket.makefile("rw")

    def leave(self):
        """Returns once the server has closed its end too."""
        self.socket.shutdown(socket.SHUT_WR)
        assert self.stream.read() == ""

    def send(self, request):
        print(request, file=self.stream, flush=True)
        return self.stream.readline().rstrip("\n")

    def expect(self, request, beginning):
        """Returns the rest of the reply."""
        reply = self.send(request)
        assert reply.startswith(beginning), f"{request} gave {reply!r}"
        return reply[len(beginning):]

    def expect_status(self, summary):
        count = int(self.expect("STATUS", f"OK {summary} waiting="))
        return [self.stream.readline() for _ in range(count)]

    def expect_list(self, summary, request="LIST"):
        count = int(self.expect(request, f"OK {summary} pieces="))
        return [self.stream.readline() for _ in range(count)]


def load(person):
    """Leaves the session open, and returns its key."""
    client = Client()
    key = client.expect(f"OPEN {person:040}", "OK key=")
    for piece in range(MAX_PIECES // MAX_SESSIONS):
        client.expect(f"PIECE {key} 10000 {piece:040}", "OK soak=3600")
    return key


def correct(first):
    """Gives one connection's share of the pieces a thickness that goes by their number."""
    client = Client()
    for number in range(first, MAX_PIECES + 1, MAX_SESSIONS):
        client.expect(f"CORRECT {TOKEN} 1 {number} {10001 - number}", "OK soak=3600 cool=60000000")


def clear_and_close(key):
    Client().expect(f"CLOSE {key}", "ERR refused_piece")
    client = Client()
    client.expect(f"CLEAR {key}", "OK")
    client.expect(f"CLOSE {key}", "OK")


def fill_connections(max_files):
    """Connects until the server turns a client away, and returns those that it took."""
    clients = []
    for _ in range(max_files):
        client = Client()
        reply = client.send("SOAK 6")
        if reply != "OK soak=1800":
            assert reply == "ERR busy the server has too many connections", reply
            assert client.stream.readline() == "", "the connection stayed open"
            return clients
        clients.append(client)
    raise AssertionError("the server was never busy")


with open("soak.txt", "w") as table:
    table.write("6 30 120\n10000 60 1000000\n")

# With no steward, or a token that's short or can't be sent, the server stops before it makes its data folder.
for stewards in ["sam:1234", f"sam:{TOKEN[:15]}", f"sam:{'z' * 257}", "sam:0123456789 abcdefghij",
                 f"sam:{TOKEN},kit:1234", '{"1234":"sam"}', "{}"]:
    attempt = subprocess.run(COMMAND, env={**os.environ, "STEWARDS": stewards, "DATA": "data"}, timeout=10)
    assert attempt.returncode == 2 and not os.path.exists("data"), stewards

server = start_server()
try:
    started = time.monotonic()
    with ThreadPoolExecutor(MAX_SESSIONS) as pool:
        keys = list(pool.map(load, range(MAX_SESSIONS)))
    print(f"filled the oven in {time.monotonic() - started:.1f} s")

    server.kill()
    server.wait()
    server = start_server()

    client = Client()
    waits = client.expect_status("cycle=1 phase=soaking pieces=2000 soak_left=3600")
    assert len(waits) == MAX_SESSIONS + MAX_PIECES
    Client().expect("OPEN late", "ERR full")
    with ThreadPoolExecutor(MAX_SESSIONS) as pool:
        list(pool.map(lambda key: Client().expect(f"PIECE {key} 10000 {'x' * 40}", "ERR full"), keys))
        longest_slips = [f"PIECE {key}{' 1' * 512}"[:1024] for key in keys]
        list(pool.map(lambda line: Client().expect(line, "ERR usage"), longest_slips))

    started = time.monotonic()
    with ThreadPoolExecutor(MAX_SESSIONS) as pool:
        list(pool.map(correct, range(1, MAX_SESSIONS + 1)))
    print(f"corrected every piece in {time.monotonic() - started:.1f} s")
    Client().expect(f"CORRECT {TOKEN} 1 {MAX_PIECES + 1} 6", "ERR no_piece")

    server.kill()
    server.wait()
    server = start_server()

    client = Client()
    waits = client.expect_status("cycle=1 phase=soaking pieces=2000 soak_left=3600")
    assert len(waits) == 2 * MAX_SESSIONS + MAX_PIECES
    assert sum(wait.endswith(" count=2 label=? mm=0\n") for wait in waits) == MAX_SESSIONS
    pieces = client.expect_list("cycle=1 ready=no ready_in=60003600")
    assert [piece.split()[4] for piece in pieces] == [f"mm={10000 - i}" for i in range(MAX_PIECES)]

    keys[0] = client.expect(f"TAKEOVER {TOKEN} {0:040}", "OK key=")
    with ThreadPoolExecutor(MAX_SESSIONS) as pool:
        list(pool.map(clear_and_close, keys))

    client.expect("ADVANCE 3599", "OK")
    assert len(client.expect_status("cycle=1 phase=soaking pieces=2000 soak_left=1")) == MAX_PIECES
    client.expect("ADVANCE 1", "OK")
    [wait] = client.expect_status("cycle=1 phase=cooling pieces=2000 soak_left=0")
    assert wait.endswith(" mm=10000 total=60000000 left=60000000\n"), wait

    # Everyone asks for the longest list at once.
    with ThreadPoolExecutor(MAX_SESSIONS) as pool:
        lists = pool.map(lambda _: Client().expect_list("cycle=1 ready=no ready_in=60000000"), keys)
        assert all(len(pieces) == MAX_PIECES for pieces in lists)
    assert len(client.expect_list("cycle=1 ready=no ready_in=60000000", f"LIST {7:040}")) == 10

    client.expect("ADVANCE 59999999", "OK")
    Client().expect(f"NEXT {TOKEN} 1", "ERR still_hot")
    client.expect("ADVANCE 1", "OK")
    assert client.expect_status("cycle=1 phase=cooling pieces=2000 soak_left=0") == ["unloading\n"]
    Client().expect("OPEN late", "ERR cooling")
    client.expect(f"NEXT {TOKEN} 1", "OK cycle=2")

    server.terminate()
    assert server.wait(10) == 0, "the server didn't stop cleanly"

    # Those who are connected can still work while the server is busy, and leaving makes room.
    server = start_server(max_files=256)
    clients = fill_connections(256)
    key = clients[0].expect("OPEN ann", "OK key=")
    clients[0].expect(f"PIECE {key} 6 cup", "OK soak=1800")
    for client in clients:
        client.leave()
    Client().expect(f"CLOSE {key}", "OK")

    # The oven waits for a piece that it has no room for.
    server.kill()
    server.wait()
    server = start_server(data="beads")
    client = Client()
    key = client.expect("OPEN ann", "OK key=")
    for _ in range(MAX_PIECES):
        client.expect(f"PIECE {key} 3 bead", "OK soak=1800")
    Client().expect(f"PIECE {key} 3 last", "ERR full")
    Client().expect(f"CLOSE {key}", "ERR refused_piece")
    waits = client.expect_status("cycle=1 phase=soaking pieces=2000 soak_left=1800")
    assert len(waits) == 2002
    assert waits[:2] == ["session owner=ann quiet=0\n", "refused owner=ann count=1 label=last mm=3\n"]

    # The last piece of a full oven decides when it may be opened.
    server.kill()
    server.wait()
    with open("soak.txt", "w") as table:
        table.write("6 30 120\n12 60 240\n19 90 420\n25 120 600\n50 240 2160\n")
    server = start_server(data="block")
    client = Client()
    key = client.expect("OPEN ann", "OK key=")
    for _ in range(MAX_PIECES - 1):
        client.expect(f"PIECE {key} 3 bead", "OK soak=1800")
    client.expect(f"PIECE {key} 50 block", "OK soak=14400")
    client.expect(f"CLOSE {key}", "OK")
    pieces = client.expect_list("cycle=1 ready=no ready_in=144000")
    assert len(pieces) == 2000
    assert pieces[-1] == "piece number=2000 owner=ann label=block mm=50 soak_left=14400 cool=129600\n"
    client.expect("ADVANCE 144000", "OK")
    assert client.expect_status("cycle=1 phase=cooling pieces=2000 soak_left=0") == ["unloading\n"]

    # Every piece of a full oven is found to be thicker once it's cooling.
    client.expect(f"NEXT {TOKEN} 1", "OK cycle=2")
    key = client.expect("OPEN ann", "OK key=")
    for _ in range(MAX_PIECES):
        client.expect(f"PIECE {key} 2 vase", "OK soak=1800")
    client.expect(f"CLOSE {key}", "OK")
    client.expect("ADVANCE 1860", "OK")
    started = time.monotonic()
    for number in range(1, MAX_PIECES + 1):
        client.expect(f"CORRECT {TOKEN} 2 {number} 25", "OK soak=7200 cool=36000 short_soak=yes")
    print(f"corrected every cooling piece in {time.monotonic() - started:.1f} s")
    pieces = client.expect_list("cycle=2 ready=no ready_in=35940")
    assert sum(piece.endswith(" soak_left=0 cool=36000 short_soak=yes\n") for piece in pieces) == MAX_PIECES

    # The last build without short soaks or mistyped pieces saved this oven, with a refused piece.
    server.kill()
    server.wait()
    shutil.copytree(os.path.join(os.path.dirname(__file__), "data-before-short-soaks"), "old")
    server = start_server(data="old")
    client = Client()
    assert client.expect_status("cycle=1 phase=soaking pieces=1 soak_left=6600") == [
        "session owner=ann quiet=600\n",
        "refused owner=ann count=1 label=slab mm=60\n",
        "piece owner=ann label=vase mm=25 left=6600\n",
    ]

    # The last build without cooling times saved this oven while it was cooling a vase.
    server.kill()
    server.wait()
    shutil.copytree(os.path.join(os.path.dirname(__file__), "data-before-cooling-times"), "older")
    server = start_server(data="older")
    client = Client()
    assert client.expect_status("cycle=1 phase=cooling pieces=1 soak_left=0") == ["unloading\n"]
    pieces = client.expect_list("cycle=1 ready=yes ready_in=0")
    assert pieces == ["piece number=1 owner=ann label=vase mm=25 soak_left=0 cool=0\n"]
    Client().expect(f"CORRECT {TOKEN} 1 1 25", "ERR cooling")  # A cooling time would take back `ready`.
    client.expect(f"NEXT {TOKEN} 1", "OK cycle=2")
finally:
    server.kill()
