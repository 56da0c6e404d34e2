# Reviews

## 2027-01-06, at fa16a57
One small bug, and seven gaps for the owner to decide. The first three gaps could do more harm than the bug. T stands for a steward's token.

### Bug: a restart forgets all the cooling since the glass became ready
**Input.** Use the real clock, and the rows `6 1 1`, `12 1 2` and `20 2 3`. Ann opens, declares `6 cup` and closes. Cooling starts at 60 s, and `STATUS` says `unloading` at 125 s. At 220 s, stop the server with SIGTERM or SIGKILL, start it again at once, and send `CORRECT T 1 12`.

**Right answer.** `OK soak=60 cool=120`, as a server that wasn't restarted gives. The cup has had its soak, and has cooled for 160 s with the server up. NOTES.md says that cooling "goes on from where it stopped", and that a restart adds about 10 seconds besides the downtime.

**What it did.** `ERR cooling`, and the same 50 s later. It accepted the line 65 s after the restart, so about 100 s of cooling were lost. It also happens on a restart that adds the table's third column, as from `6 1` to `6 1 1`. The glass never comes out early by this, but the steward is wrongly told that it hasn't soaked or cooled enough.

### For the owner to decide
Each follows from README.md, NOTES.md or the ticket, and each could crack glass. They were seen with the test clock and the example table, and with Ann's session closed after her pieces.

1. **A mistyped correction during cooling can release hot glass, and can't be put right.** Declare `50 block`, and `ADVANCE 22000`, which leaves 122,000 s of cooling. `CORRECT T 1 4`, a slip for 45, gets `OK`, and `STATUS` says `unloading`. `CORRECT T 1 45` straight afterward gets `ERR cooling`, and `NEXT` is accepted, 34 hours early. Should a steward be able to take back `ready` (rule 10)?
2. **A piece that's found to be thicker once cooling has started gets no more cooling.** Declare `2 vase`, and `ADVANCE 1860`. `CORRECT T 1 25` gets `ERR cooling the oven is cooling, so wait for the next cycle`. `LIST` says `ready=yes` after 2 hours of cooling, where 25 mm needs 10, and nothing warns whoever unloads. This is the open question in NOTES.md. Should the oven wait, even though the soak was short?
3. **The order of two right corrections matters.** Swap two thicknesses, as `50 bead` and `5 block`, and `ADVANCE 2000`. `CORRECT T 1 5` starts the cooling, so `CORRECT T 2 50` gets `ERR cooling`, even if both are sent together. The block gets 33 minutes of its 4-hour soak, and 2 of its 36 hours of cooling. README.md doesn't say to make the thicker correction first, or to open a session meanwhile.
4. **A piece that's found to be too thick for the table doesn't hold the oven.** Declare `6 slab`. `CORRECT T 1 60` gets `ERR too_thick`, as the ticket asks, and the oven is ready after 9,000 s. Declaring it as 60 would have held the oven until a `CLEAR`.
5. **A correction that's repeated after `NEXT` changes someone else's piece.** Bo's `50 block` is piece 1 of cycle 2. Cycle 1's `CORRECT T 1 5`, sent again, gets `OK` and makes it 5 mm.
6. **A table of two columns means no cooling at all.** With the row `50 240`, a `50 block` is ready as its soak ends. Restarting then with the third column doesn't help: `CORRECT T 1 50` gets `ERR cooling`, though README.md's "Running it" offers that remedy. The other way round, a block that has just begun 36 hours of cooling is ready at once if the server restarts with two columns and gets `CORRECT T 1 50`.
7. **A mistyped `PIECE` leaves no trace.** After `3 bead`, each of `25 big vase`, `25.5 vase` and a label of 41 bytes gets an error. `CLOSE` on a new connection then gets `OK`, and the oven waits only for the bead.

### What else was tried
All of it was on the built server, over sockets. Power cuts and throttling weren't tried.
- 15,000 random steps against a separate model, with kills and changes of table. Whether each request was accepted, the phase and the whole `LIST` always agreed.
- 200 callers filling the oven and correcting all 2,000 pieces, in 9 s. Every correction was logged without its token, and outlasted a kill. Callers who half-closed after each line sometimes got the listener's `ERR busy`. Fifty who never read their lists held nobody up.
- Lines cut short, at 1,024 bytes or behind an error; HTTP; odd names, labels and numbers; wrong tokens, and odd forms of `STEWARDS`; tables that were cut short, or had a byte order mark or CR endings.
- On the real clock, kills during a soak and during cooling, and a disk that failed as cooling fell due.
- A second server on the same data, data behind a link, and data that was cut short, removed or replaced in use. Two such cases dropped a confirmed correction, each with a warning in the log: cutting the journal's last record after a kill, and swapping the folder for a copy just before the request. Five seconds after the swap, changes got `ERR down`. These are the store's limits under tampering, and aren't counted as bugs.

## 2027-01-06, at 516352b
A second review, which looked where the first didn't. It found no new bug, and seven more gaps for the owner to decide. The code hasn't changed since the first review, so that one's bug and gaps still stand.

### For the owner to decide
The numbers go on from the first review's. Gaps 8 to 11 could crack glass. Unless it says otherwise, each was seen with the test clock and the example table.

8. **The countdown runs whether or not anyone has turned the oven down.** Ann declares `25 vase` and closes. After `ADVANCE 43200`, the first `STATUS` that anyone asks for says `unloading`, and `NEXT` is accepted. README.md lets a person act on `STATUS`, and one who goes home before the soak ends comes back to an oven that's still hot and is called ready. Should the countdown wait until someone says that the cooling has begun?
9. **Nothing shows that there was a power cut, and README.md's remedy can have only seconds to work.** Use the real clock and the row `6 1 1`. Ann declares `6 cup` and closes. Kill the server at 52 s, and start it a minute later. Cooling starts about 10 s after that, and `OPEN` then gets `ERR cooling`. An outage during cooling is the same: the countdown goes on, and `NEXT` gets `ERR still_hot`, so nobody can give up the cycle and soak the glass again. Neither `STATUS`, `LIST` nor the log mentions the outage. Should a restart with glass inside show in `STATUS`, or hold the oven for a steward?
10. **A thicker correction late in the cooling gets `OK`, as if the glass could still be cooled properly.** Ann declares `2 vase`, and closes after `ADVANCE 7200`. After `ADVANCE 7100`, 100 s of its 2-hour cooling are left. `CORRECT T 1 25` gets `OK`, and those 7,100 s count toward the 10 hours that 25 mm needs. If the oven was following the 2-hour figure, the vase has already cooled five times too fast, yet `LIST` ends with `ready=yes` and `cool=36000`. README.md advises annealing again only after `ERR cooling`. Should this warn the steward?
11. **A piece that's declared with an old key leaves no trace.** Ann declares `3 bead`, and a steward takes over her session while she's still working. Her `PIECE KEY 50 block` gets `ERR no_session`. `STATUS` shows the steward nothing of it, `CLOSE` gets `OK`, and the oven is ready when the bead is. It's the same after her own `CLOSE`, and a piece that gets `ERR cooling` isn't shown to whoever unloads. Only the sender is told, as in gap 7.
12. **A correction can take effect without a line in the log.** Delay the disk's sync by 8 s, send `CORRECT T 1 5` for a `50 block`, and then SIGTERM. The reply is `ERR down`. After a restart the block is 5 mm, and the log names no steward, piece or thickness. Kills in a stream of corrections did the same 60 times in 100. NOTES.md says that an accepted correction is logged. These never got `OK`, so it isn't counted as a bug. Is the log meant to be a full record?
13. **Only the last refused piece can be named.** After `60 slab` and `70 brick`, `STATUS` has `count=2 label=brick mm=70`. The slab isn't in `STATUS`, `LIST` or the log, so a steward who takes over has to find it unaided before sending `CLEAR`.
14. **A name or a label can look like the oven's state.** The labels `unloading` and `ready=yes`, and the name `phase=cooling`, are accepted and shown while the oven soaks. The replies are well formed, but a controller that searches them for those words would act early. README.md doesn't warn of that.

### What else was tried
All of it was on the built server, over loopback. Real power cuts and throttling still weren't tried.
- A trace of system calls showed the sync before the `OK`, for `PIECE` and `CORRECT`. A sync that failed gave `ERR down` and changed nothing, and the server recovered. One that stalled for 40 s on the last `CLOSE` took nothing off the cooling.
- 100 kills during corrections, and six handovers by `STET_TAKE_OVER` under four callers, lost nothing that was confirmed. 300 corrections whose connections were reset at once were all saved and logged.
- 365 single flipped bits in the data files. Each time the server either exited with 4 or showed the same oven.
- About 67,000 different characters in labels, which all came back unchanged after a kill. Also huge numbers, labels that look like HTTP, and a long or unfinished line behind good ones.
- Real-clock data from the build before `CORRECT` (2997150), while soaking, cooling and ready, and back to that build again.
- A full oven on the real clock, under a flood of `LIST`, `STATUS` and wrong keys. Cooling started and ended on time, and the slowest `STATUS` took 5 s. The data stayed near 6 MB, but a wrong key on the real clock still saves the whole oven, so 35,000 of them wrote about 4.7 GB.
- 3,000 cycles and 400,000 polls on one connection, with no steady growth in memory or data.
- A server that was frozen past the end of a soak gave the whole cooling afterward. A log that nobody read held nobody up, though it lost lines after some 28,000. Odd values of `DATA` and `DATA_THERE` did no harm.
