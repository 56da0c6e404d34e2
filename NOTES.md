# Notes

## Rules that must always hold
1. The oven never starts to cool while somebody may still be loading.
2. The oven never starts to cool before every piece has had its whole soak, counted from its own entry. That goes by the thicknesses on record when cooling starts.
3. Once everyone has finished and every piece has soaked, the oven does start to cool, unless it's empty.
4. Once the oven is cooling, nothing gets in, and it keeps cooling until a steward starts the next cycle.
5. My session ends only when somebody closes it on purpose. A dropped connection, a long silence or a restart never ends it.
6. A piece or a correction that got `OK` is never forgotten before the oven is unloaded, even after a power cut.
7. Once the server has refused my piece as mistyped, as too thick or for lack of room, the oven doesn't cool until someone with my session's key clears that, even after a power cut.
8. The server never runs without a steward, or with a steward's token that's short or can't be sent.
9. The server never says that the glass may come out, or starts the next cycle, before the oven has cooled for as long as every piece was given, even after a power cut. Once that time is up, it does say so, and never takes it back.
10. Only a steward can correct a piece. A correction changes only the piece that it names, and never a piece of another cycle.
11. Once the oven is cooling, no correction lets the glass come out sooner. Until the glass may come out, a steward can still make the oven wait for the table's cooling time for any piece. If that piece's soak was short, the server says so.

## Other rules

### Names and requests
- A name has one open session at a time, and may open another after closing it.
- A name or a label is one printable word of at most 40 bytes, and labels may repeat. Only `OPEN` also refuses an invisible character, even a joiner or an emoji's variation selector.
- Names are compared byte by byte, though a command's case doesn't matter. So "ann" and "Ann", "José" typed in two ways, or "ann" with a Cyrillic "а", can be two sessions, and a steward has to copy the name from `STATUS` to get the right one.
- A mistyped `PIECE` whose key opens no session gets the error for what was mistyped, even while the oven is cooling or the disk is failing.
- `CLEAR` gets `OK` even if the session has no refused pieces, and `ERR no_session` if its key opens no session.
- `NEXT` gets `ERR still_hot` only if it has no other error.

### The table and corrections
- The server doesn't start if the table is empty or out of order, if a thicker row has a shorter soak or cooling time, or if only some rows have a cooling time. A row may have up to 10,000 mm, and 1 to 1,000,000 minutes for each time, and may end with LF, CR LF or CR.
- A piece can be corrected as often as needed, by the table that the server is then running with. A correction that gets `OK` is logged with the steward, the piece's number and its new thickness. One that's refused doesn't count as a refused piece.

### Time
- Soaks, cooling and a session's `quiet` count only the time that the server is running, whatever the machine's date is set to. A restart loses any of that time that wasn't saved. That's about 10 seconds, even once the glass may come out, or longer if the disk was failing.
- On the real clock, the countdown starts in a write of its own, just after the start of cooling is on disk, so a full or slow disk never shortens the cooling. If the disk fails between the two, `left` stays at `total` until it works again. When one `ADVANCE` passes the moment that cooling is due, the rest of it counts toward cooling.
- A correction counts a piece's soak up to the start of the countdown. That's later than the start of cooling only if the disk failed just then, or if an older build left the oven cooling with no cooling time.

### Limits and failures
- The oven tracks up to 200 open sessions, and 2,000 pieces in a cycle. More get `ERR full`.
- While the disk can't be written, changes get `ERR down`, as does a piece whose refusal can't be saved. `STATUS` and `LIST` still work, but cooling doesn't start, and the glass isn't said to be ready.
- After 30 wrong steward tokens, a public address gets `ERR throttled`, and one more try every 2 seconds. A right token still works. Addresses on this machine or a private network are never throttled, so tokens have to be random.
- When the machine has no room for another connection, a new client gets `ERR busy`. Those who are already talking can go on.
- A connection that's silent for an hour is closed.
