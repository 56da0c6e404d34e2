# Annealer

A TCP line server for a glass studio's shared annealing oven. Each person opens a session, declares pieces as they go in, and closes it. Cooling starts when every session is closed and every piece has soaked, counting from its own entry. The server keeps the record and doesn't drive the oven: a person or a controller acts on `STATUS`.

## Running it

    stet build
    export STEWARDS="sam:$(od -An -N16 -tx1 /dev/urandom | tr -d ' ')"
    tmp/main --listen 127.0.0.1:7000 --soak-table soak-table.example

- `--soak-table` names the studio's table. Each line has a thickness in millimeters and its soak in minutes, from thinnest to thickest, and `#` begins a comment. A piece between two rows gets the thicker row's soak.
- `STEWARDS` lists `name:token` pairs, with commas between them. Stewards recover abandoned sessions and start the next cycle.
- `DATA` names the folder where the oven is saved, which is `data` by default.
- `--test-clock` stops time, so that only `ADVANCE` moves it. A data folder is used always with this flag, or never.

Anyone who can connect can open a session, and nothing is encrypted, so listen only on the studio's own network.

## The protocol
A request is one line of words, of up to 1,024 bytes. The reply is `OK …`, which for a change means that it's on disk, or `ERR word explanation`, after which the server closes the connection. Times are in seconds.

| Request | Reply | What it does |
|-|-|-|
| `OPEN name` | `OK key=KEY` | Opens a session. Keep the key, which works on any connection. |
| `PIECE KEY mm label` | `OK soak=3600` | Declares a piece that has just gone in, and starts its soak. Round its thickness up to whole millimeters. |
| `CLOSE KEY` | `OK` | Says that you've finished loading. |
| `STATUS` | see below | Says what the oven is waiting for. |
| `SOAK mm` | `OK soak=3600` | Looks up a thickness in the table. |
| `TAKEOVER TOKEN name` | `OK key=KEY` | A steward gives someone's open session a new key. The old one stops working. |
| `NEXT TOKEN cycle` | `OK cycle=2` | A steward says that this cycle's glass is out and the oven is back at the soak. |
| `ADVANCE seconds` | `OK` | Moves the test clock forward. |

The first line of a status ends with `waiting=N`, and N lines follow it:

| Line | The oven is waiting for |
|-|-|
| `session owner=ann quiet=600` | Ann to close her session, which she last used that long ago |
| `piece owner=ann label=vase mm=25 left=900` | that piece to finish its soak |
| `first_piece` | something to anneal |
| `saving` | the start of cooling to be saved, which takes up to a second unless the disk is failing |
| `unloading` | a steward's `NEXT`, since it's cooling |

Here a thin latecomer holds up a thick vase. The server has `--test-clock`, and `>` marks what the client sends.

    > OPEN ann
    OK key=ANN_KEY
    > PIECE ANN_KEY 25 vase
    OK soak=7200
    > CLOSE ANN_KEY
    OK
    > ADVANCE 7000
    OK
    > OPEN bo
    OK key=BO_KEY
    > PIECE BO_KEY 3 bead
    OK soak=1800
    > ADVANCE 600
    OK
    > STATUS
    OK cycle=1 phase=soaking pieces=2 soak_left=1200 waiting=2
    session owner=bo quiet=600
    piece owner=bo label=bead mm=3 left=1200
    > CLOSE BO_KEY
    OK
    > ADVANCE 1200
    OK
    > OPEN cy
    ERR cooling the oven is cooling, so wait for the next cycle

### When something goes wrong
- **Your connection drops.** Your session is still open. Connect again, and use the same key.
- **You get `ERR down`, or no reply.** The change may or may not have been saved, so look at `STATUS`. It's safe to send it again, though a repeated `PIECE` counts as a second piece.
- **Someone loses their key, or leaves without closing.** A steward sends `TAKEOVER`, and either hands them the new key, or looks in the oven, declares anything that they hadn't, and closes the session.

## What's proved
These are about the rules in src/oven.stet, src/soak_table.stet and src/oven_clock.stet.
- The oven is cooling exactly when no session is open, it has a piece, and every piece has had its whole soak since its own entry.
- A cooling oven takes no session and no piece, and keeps cooling until the next cycle. That can only start from cooling, and by the right cycle's number.
- Only closing ends a session, and that takes the session's key. Time and takeovers never do.
- Within a cycle no piece is dropped, and its entry and its soak never change.
- A piece gets the table's shortest soak for glass at least that thick, and never less than a thinner row's.
- `ADVANCE`'s step is refused on the real clock.

The store also checks on every change that the oven's time doesn't go back.

The rest is only tested: reading the table and the requests, that each command calls the right rule, the text of `STATUS`, stewards' tokens, measuring real time, starting to cool without a request, and that dropped connections, crashes and disk faults lose nothing that was confirmed. The tests run the real `main` on a simulated network, disk and clock, and compare it with a plain model. test/run.py fills the built server from 200 clients at once.

## The code
In src/, talk.stet reads each line, protocol.stet parses it, and commands.stet carries it out. The rules are in oven.stet, change.stet lists the changes that a command can ask for, and state.stet saves each one, under the rules in saved_rules.stet. timekeeper.stet starts cooling when nobody is asking. refusal.stet lists the reasons for refusing a request.
