#!/usr/bin/env python3
"""Runs the built server over real sockets: at its largest size, out of connections, and on old data.

Each scene has its own folder, table and server, so any of them can be read or run alone. The test
runner sets PROGRAM and PORT. To run only some scenes, set those and give the scenes' names.
"""
import os
import resource
import shutil
import socket
import subprocess
import sys
import tempfile
import time
from concurrent.futures import ThreadPoolExecutor
from contextlib import contextmanager
from pathlib import Path

PROGRAM = os.path.abspath(os.environ["PROGRAM"])
PORT = int(os.environ["PORT"])
TOKEN = os.urandom(16).hex()
MAX_SESSIONS, MAX_PIECES = 200, 2000

EXAMPLE_TABLE = "6 30 120\n12 60 240\n19 90 420\n25 120 600\n50 240 2160\n"
EXTREME_TABLE = "6 30 120\n10000 60 1000000\n"  # the thickest glass, and the longest cooling


# ## The server and its clients

class Server:
    """The built program, in a folder of its own. It runs only once it's started."""

    def __init__(self, table=EXAMPLE_TABLE):
        self.folder = Path(tempfile.mkdtemp(dir=".")).resolve()
        self.data = self.folder / "data"
        self.process = None
        (self.folder / "soak.txt").write_text(table)

    def __enter__(self):
        return self

    def __exit__(self, *_):
        if self.process:
            self.kill()
        shutil.rmtree(self.folder)

    def command(self, port=PORT, **variables):
        return dict(
            args=[PROGRAM, "--listen", f"127.0.0.1:{port}", "--soak-table", "soak.txt", "--test-clock"],
            env={**os.environ, "STEWARDS": f"sam:{TOKEN}", "DATA": "data", **variables},
            cwd=self.folder,
        )

    def start(self, max_files=None):
        def limit_files():
            resource.setrlimit(resource.RLIMIT_NOFILE, (max_files, max_files))

        self.process = subprocess.Popen(
            **self.command(), stdout=subprocess.PIPE, preexec_fn=limit_files if max_files else None
        )
        assert self.process.stdout.readline().startswith(b"listening on"), "the server didn't start"

    def exit_code(self, **settings):
        """Runs another copy with these settings, which should keep it from starting."""
        return subprocess.run(**self.command(**settings), timeout=60).returncode

    def kill(self):
        self.process.kill()
        self.process.wait()

    def kill_and_restart(self):
        self.kill()
        self.start()

    def shut_down(self):
        self.process.terminate()
        assert self.process.wait(10) == 0, "the server didn't stop cleanly"


@contextmanager
def running_server(table=EXAMPLE_TABLE, old_data=None, max_files=None):
    """`old_data` names a folder beside this script, and the server starts on a copy of it."""
    with Server(table) as server:
        if old_data:
            shutil.copytree(Path(__file__).parent / old_data, server.data)
        server.start(max_files)
        yield server


class Client:
    def __init__(self):
        self.socket = socket.create_connection(("127.0.0.1", PORT), timeout=60)
        self.stream = self.socket.makefile("rw")

    def leave(self):
        """Returns once the server has closed its end too."""
        self.socket.shutdown(socket.SHUT_WR)
        assert self.stream.read() == ""

    def send(self, request):
        print(request, file=self.stream, flush=True)
        return self.stream.readline().rstrip("\n")

    def expect(self, request, beginning):
        """Returns the rest of the reply."""
        reply = self.send(request)
        assert reply.startswith(beginning), f"{request} gave {reply!r}"
        return reply[len(beginning):]

    def expect_status(self, summary):
        count = int(self.expect("STATUS", f"OK {summary} waiting="))
        return [self.stream.readline() for _ in range(count)]

    def expect_list(self, summary, request="LIST"):
        count = int(self.expect(request, f"OK {summary} pieces="))
        return [self.stream.readline() for _ in range(count)]


def all_at_once(act, items):
    with ThreadPoolExecutor(len(items)) as pool:
        return list(pool.map(act, items))


@contextmanager
def timed(what):
    started = time.monotonic()
    yield
    print(f"{what} took {time.monotonic() - started:.1f} s")


# ## A whole cycle of the largest oven

def largest_oven_goes_through_a_cycle():
    with running_server(EXTREME_TABLE) as server:
        with timed("filling the oven"):
            keys = all_at_once(open_and_load_share, range(MAX_SESSIONS))

        server.kill_and_restart()
        waits = Client().expect_status("cycle=1 phase=soaking pieces=2000 soak_left=3600")
        assert len(waits) == MAX_SESSIONS + MAX_PIECES

        Client().expect("OPEN late", "ERR full")
        all_at_once(declare_extra_and_mistyped_pieces, keys)
        with timed("correcting every piece"):
            all_at_once(correct_share, range(1, MAX_SESSIONS + 1))
        Client().expect(f"CORRECT {TOKEN} 1 {MAX_PIECES + 1} 6", "ERR no_piece")

        server.kill_and_restart()
        expect_every_refusal_and_correction()

        keys[0] = Client().expect(f"TAKEOVER {TOKEN} {longest_name(0)}", "OK key=")
        all_at_once(clear_and_close, keys)
        finish_soaking()
        ask_for_longest_lists()
        finish_cooling_and_unload()

        server.shut_down()
        server.start()
        assert Client().expect_status("cycle=2 phase=soaking pieces=0 soak_left=0") == ["first_piece\n"]


def longest_name(number):
    return f"{number:040}"


def open_and_load_share(person):
    """Leaves the session open, and returns its key."""
    client = Client()
    key = client.expect(f"OPEN {longest_name(person)}", "OK key=")
    for piece in range(MAX_PIECES // MAX_SESSIONS):
        client.expect(f"PIECE {key} 10000 {longest_name(piece)}", "OK soak=3600")
    return key


def declare_extra_and_mistyped_pieces(key):
    Client().expect(f"PIECE {key} 10000 {'x' * 40}", "ERR full")
    longest_line = f"PIECE {key}{' 1' * 512}"[:1024]
    Client().expect(longest_line, "ERR usage")


def correct_share(first):
    """Gives one connection's share of the pieces a thickness that goes by their number."""
    client = Client()
    for number in range(first, MAX_PIECES + 1, MAX_SESSIONS):
        client.expect(f"CORRECT {TOKEN} 1 {number} {10001 - number}", "OK soak=3600 cool=60000000")


def expect_every_refusal_and_correction():
    client = Client()
    waits = client.expect_status("cycle=1 phase=soaking pieces=2000 soak_left=3600")
    assert len(waits) == 2 * MAX_SESSIONS + MAX_PIECES
    assert sum(wait.endswith(" count=2 label=? mm=0\n") for wait in waits) == MAX_SESSIONS
    pieces = client.expect_list("cycle=1 ready=no ready_in=60003600")
    assert [piece.split()[4] for piece in pieces] == [f"mm={10000 - i}" for i in range(MAX_PIECES)]


def clear_and_close(key):
    Client().expect(f"CLOSE {key}", "ERR refused_piece")
    client = Client()
    client.expect(f"CLEAR {key}", "OK")
    client.expect(f"CLOSE {key}", "OK")


def finish_soaking():
    client = Client()
    client.expect("ADVANCE 3599", "OK")
    assert len(client.expect_status("cycle=1 phase=soaking pieces=2000 soak_left=1")) == MAX_PIECES
    client.expect("ADVANCE 1", "OK")
    [wait] = client.expect_status("cycle=1 phase=cooling pieces=2000 soak_left=0")
    assert wait.endswith(" mm=10000 total=60000000 left=60000000\n"), wait


def ask_for_longest_lists():
    summary = "cycle=1 ready=no ready_in=60000000"
    lists = all_at_once(lambda _: Client().expect_list(summary), range(MAX_SESSIONS))
    assert all(len(pieces) == MAX_PIECES for pieces in lists)
    assert len(Client().expect_list(summary, f"LIST {longest_name(7)}")) == 10


def finish_cooling_and_unload():
    client = Client()
    client.expect("ADVANCE 59999999", "OK")
    Client().expect(f"NEXT {TOKEN} 1", "ERR still_hot")
    client.expect("ADVANCE 1", "OK")
    assert client.expect_status("cycle=1 phase=cooling pieces=2000 soak_left=0") == ["unloading\n"]
    Client().expect("OPEN late", "ERR cooling")
    client.expect(f"NEXT {TOKEN} 1", "OK cycle=2")


# ## An oven that one person fills

def open_and_load_beads(client, count):
    """Leaves Ann's session open, and returns its key."""
    key = client.expect("OPEN ann", "OK key=")
    for _ in range(count):
        client.expect(f"PIECE {key} 3 bead", "OK soak=1800")
    return key


def oven_waits_for_a_piece_that_it_has_no_room_for():
    with running_server():
        client = Client()
        key = open_and_load_beads(client, MAX_PIECES)
        Client().expect(f"PIECE {key} 3 last", "ERR full")
        Client().expect(f"CLOSE {key}", "ERR refused_piece")
        waits = client.expect_status("cycle=1 phase=soaking pieces=2000 soak_left=1800")
        assert len(waits) == 2002
        assert waits[:2] == ["session owner=ann quiet=0\n", "refused owner=ann count=1 label=last mm=3\n"]


def last_piece_of_a_full_oven_decides_when_it_is_ready():
    with running_server():
        client = Client()
        key = open_and_load_beads(client, MAX_PIECES - 1)
        client.expect(f"PIECE {key} 50 block", "OK soak=14400")
        client.expect(f"CLOSE {key}", "OK")
        pieces = client.expect_list("cycle=1 ready=no ready_in=144000")
        assert len(pieces) == 2000
        assert pieces[-1] == "piece number=2000 owner=ann label=block mm=50 soak_left=14400 cool=129600\n"
        client.expect("ADVANCE 144000", "OK")
        assert client.expect_status("cycle=1 phase=cooling pieces=2000 soak_left=0") == ["unloading\n"]
        client.expect(f"NEXT {TOKEN} 1", "OK cycle=2")

        # The next cycle has room for as many again.
        open_and_load_beads(client, MAX_PIECES)


def every_piece_of_a_cooling_oven_is_found_to_be_thicker():
    with running_server():
        client = Client()
        key = open_and_load_beads(client, MAX_PIECES)
        client.expect(f"CLOSE {key}", "OK")
        client.expect("ADVANCE 1860", "OK")
        with timed("correcting every cooling piece"):
            for number in range(1, MAX_PIECES + 1):
                client.expect(f"CORRECT {TOKEN} 1 {number} 25", "OK soak=7200 cool=36000 short_soak=yes")
        pieces = client.expect_list("cycle=1 ready=no ready_in=35940")
        assert sum(piece.endswith(" soak_left=0 cool=36000 short_soak=yes\n") for piece in pieces) == MAX_PIECES


# ## Starting, and running out of connections

def bad_stewards_stop_the_server_before_it_makes_its_data():
    settings = [
        "sam:1234",
        f"sam:{TOKEN[:15]}",
        f"sam:{'z' * 257}",
        "sam:0123456789 abcdefghij",
        f"sam:{TOKEN},kit:1234",
        '{"1234":"sam"}',
        "{}",
    ]
    with Server() as server:
        for stewards in settings:
            assert server.exit_code(STEWARDS=stewards) == 2 and not server.data.exists(), stewards


def second_server_fails_and_leaves_the_first_alone():
    with running_server() as server:
        client = Client()
        key = client.expect("OPEN ann", "OK key=")
        assert server.exit_code(port=PORT + 1) == 3, "the data is in use"
        assert server.exit_code(DATA="other") == 1, "the port is in use"
        assert server.exit_code(port=PORT + 1, DATA="missing", DATA_THERE="1") == 2
        assert not (server.folder / "missing").exists()
        client.expect(f"CLOSE {key}", "OK")


def busy_server_serves_those_connected_and_leaving_makes_room():
    with running_server(max_files=256):
        clients = connect_until_busy(max_tries=256)
        key = clients[0].expect("OPEN ann", "OK key=")
        clients[0].expect(f"PIECE {key} 6 cup", "OK soak=1800")
        for client in clients:
            client.leave()
        Client().expect(f"CLOSE {key}", "OK")


def connect_until_busy(max_tries):
    """Returns the clients that the server took before it turned one away."""
    clients = []
    for _ in range(max_tries):
        client = Client()
        reply = client.send("SOAK 6")
        if reply != "OK soak=1800":
            assert reply == "ERR busy the server has too many connections", reply
            assert client.stream.readline() == "", "the connection stayed open"
            return clients
        clients.append(client)
    raise AssertionError("the server was never busy")


# ## Data that earlier builds saved
# The folders leave out the empty space that the store sets aside.

def refused_piece_from_before_short_soaks_opens():
    with running_server(old_data="data-before-short-soaks"):
        assert Client().expect_status("cycle=1 phase=soaking pieces=1 soak_left=6600") == [
            "session owner=ann quiet=600\n",
            "refused owner=ann count=1 label=slab mm=60\n",
            "piece owner=ann label=vase mm=25 left=6600\n",
        ]


def cooling_oven_from_before_cooling_times_opens():
    with running_server(old_data="data-before-cooling-times"):
        client = Client()
        assert client.expect_status("cycle=1 phase=cooling pieces=1 soak_left=0") == ["unloading\n"]
        pieces = client.expect_list("cycle=1 ready=yes ready_in=0")
        assert pieces == ["piece number=1 owner=ann label=vase mm=25 soak_left=0 cool=0\n"]
        Client().expect(f"CORRECT {TOKEN} 1 1 25", "ERR cooling")  # A cooling time would take back `ready`.
        client.expect(f"NEXT {TOKEN} 1", "OK cycle=2")


def saved_mistyped_piece_opens():
    anns_key = "1b9744ed1b2648f345d744489f9e09ed"  # She sent "25.5 vase" with it.
    with running_server(old_data="data-with-mistyped-piece"):
        assert Client().expect_status("cycle=1 phase=soaking pieces=0 soak_left=0") == [
            "session owner=ann quiet=0\n",
            "refused owner=ann count=1 label=? mm=0\n",
            "first_piece\n",
        ]
        Client().expect(f"CLOSE {anns_key}", "ERR refused_piece")


def saved_short_soak_opens():
    with running_server(old_data="data-with-short-soak"):
        assert Client().expect_list("cycle=1 ready=no ready_in=35940") == [
            "piece number=1 owner=ann label=vase mm=25 soak_left=0 cool=36000 short_soak=yes\n"
        ]


SCENES = [
    largest_oven_goes_through_a_cycle,
    oven_waits_for_a_piece_that_it_has_no_room_for,
    last_piece_of_a_full_oven_decides_when_it_is_ready,
    every_piece_of_a_cooling_oven_is_found_to_be_thicker,
    bad_stewards_stop_the_server_before_it_makes_its_data,
    second_server_fails_and_leaves_the_first_alone,
    busy_server_serves_those_connected_and_leaving_makes_room,
    refused_piece_from_before_short_soaks_opens,
    cooling_oven_from_before_cooling_times_opens,
    saved_mistyped_piece_opens,
    saved_short_soak_opens,
]

if __name__ == "__main__":
    scenes = {scene.__name__: scene for scene in SCENES}
    for name in sys.argv[1:] or scenes:
        with timed(name):
            scenes[name]()
