# Reviews

## 2027-01-06, at fa16a57
One small bug, and seven gaps for the owner to decide. The first three gaps could do more harm than the bug. T stands for a steward's token.

### Bug: a restart forgets all the cooling since the glass became ready
**Input.** Use the real clock, and the rows `6 1 1`, `12 1 2` and `20 2 3`. Ann opens, declares `6 cup` and closes. Cooling starts at 60 s, and `STATUS` says `unloading` at 125 s. At 220 s, stop the server with SIGTERM or SIGKILL, start it again at once, and send `CORRECT T 1 12`.

**Right answer.** `OK soak=60 cool=120`, as a server that wasn't restarted gives. The cup has had its soak, and has cooled for 160 s with the server up. NOTES.md says that cooling "goes on from where it stopped", and that a restart adds about 10 seconds besides the downtime.

**What it did.** `ERR cooling`, and the same 50 s later. It accepted the line 65 s after the restart, so about 100 s of cooling were lost. It also happens on a restart that adds the table's third column, as from `6 1` to `6 1 1`. The glass never comes out early by this, but the steward is wrongly told that it hasn't soaked or cooled enough.

### For the owner to decide
Each follows from README.md, NOTES.md or the ticket, and each could crack glass. They were seen with the test clock and the example table, and with Ann's session closed after her pieces.

1. **A mistyped correction during cooling can release hot glass, and can't be put right.** Declare `50 block`, and `ADVANCE 22000`, which leaves 122,000 s of cooling. `CORRECT T 1 4`, a slip for 45, gets `OK`, and `STATUS` says `unloading`. `CORRECT T 1 45` straight afterward gets `ERR cooling`, and `NEXT` is accepted, 34 hours early. Should a steward be able to take back `ready` (rule 10)?
2. **A piece that's found to be thicker once cooling has started gets no more cooling.** Declare `2 vase`, and `ADVANCE 1860`. `CORRECT T 1 25` gets `ERR cooling the oven is cooling, so wait for the next cycle`. `LIST` says `ready=yes` after 2 hours of cooling, where 25 mm needs 10, and nothing warns whoever unloads. This is the open question in NOTES.md. Should the oven wait, even though the soak was short?
3. **The order of two right corrections matters.** Swap two thicknesses, as `50 bead` and `5 block`, and `ADVANCE 2000`. `CORRECT T 1 5` starts the cooling, so `CORRECT T 2 50` gets `ERR cooling`, even if both are sent together. The block gets 33 minutes of its 4-hour soak, and 2 of its 36 hours of cooling. README.md doesn't say to make the thicker correction first, or to open a session meanwhile.
4. **A piece that's found to be too thick for the table doesn't hold the oven.** Declare `6 slab`. `CORRECT T 1 60` gets `ERR too_thick`, as the ticket asks, and the oven is ready after 9,000 s. Declaring it as 60 would have held the oven until a `CLEAR`.
5. **A correction that's repeated after `NEXT` changes someone else's piece.** Bo's `50 block` is piece 1 of cycle 2. Cycle 1's `CORRECT T 1 5`, sent again, gets `OK` and makes it 5 mm.
6. **A table of two columns means no cooling at all.** With the row `50 240`, a `50 block` is ready as its soak ends. Restarting then with the third column doesn't help: `CORRECT T 1 50` gets `ERR cooling`, though README.md's "Running it" offers that remedy. The other way round, a block that has just begun 36 hours of cooling is ready at once if the server restarts with two columns and gets `CORRECT T 1 50`.
7. **A mistyped `PIECE` leaves no trace.** After `3 bead`, each of `25 big vase`, `25.5 vase` and a label of 41 bytes gets an error. `CLOSE` on a new connection then gets `OK`, and the oven waits only for the bead.

### What else was tried
All of it was on the built server, over sockets. Power cuts and throttling weren't tried.
- 15,000 random steps against a separate model, with kills and changes of table. Whether each request was accepted, the phase and the whole `LIST` always agreed.
- 200 callers filling the oven and correcting all 2,000 pieces, in 9 s. Every correction was logged without its token, and outlasted a kill. Callers who half-closed after each line sometimes got the listener's `ERR busy`. Fifty who never read their lists held nobody up.
- Lines cut short, at 1,024 bytes or behind an error; HTTP; odd names, labels and numbers; wrong tokens, and odd forms of `STEWARDS`; tables that were cut short, or had a byte order mark or CR endings.
- On the real clock, kills during a soak and during cooling, and a disk that failed as cooling fell due.
- A second server on the same data, data behind a link, and data that was cut short, removed or replaced in use. Two such cases dropped a confirmed correction, each with a warning in the log: cutting the journal's last record after a kill, and swapping the folder for a copy just before the request. Five seconds after the swap, changes got `ERR down`. These are the store's limits under tampering, and aren't counted as bugs.
