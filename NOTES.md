# Notes

## Rules that must always hold
1. The oven never starts to cool while somebody may still be loading.
2. The oven never starts to cool before every piece has had its whole soak, counted from its own entry. That goes by the thicknesses on record when cooling starts.
3. Once everyone has finished and every piece has soaked, the oven does start to cool.
4. Once the oven is cooling, nothing gets in, and it keeps cooling until a steward starts the next cycle.
5. My session ends only when somebody closes it on purpose. A dropped connection, a long silence or a restart never does.
6. A piece that the server has accepted is never forgotten before the oven is unloaded, even after a power cut.
7. Once the server has refused my piece as mistyped, as too thick or for lack of room, the oven doesn't cool until someone with my session's key clears that, even after a power cut.
8. The server never runs without a steward, or with a steward's token that's short or can't be sent.
9. The server never says that the glass may come out, or starts the next cycle, before the oven has cooled for as long as every piece was given, even after a power cut.
10. Once that time is up, it does say so, and never takes it back.
11. Only a steward can correct a piece, and that changes nothing about any other piece.
12. A correction that got `OK` is never lost, even after a power cut.
13. A correction for one cycle never changes a piece of another.
14. Once the oven is cooling, no correction lets the glass come out sooner.
15. Until the glass may come out, a steward can make the oven wait for the table's cooling time for any piece. If that piece's soak was short, the server says so.

## Other rules
- An empty oven doesn't cool. If every session closes and no piece was accepted, it stays at the soak, so that opening and closing a session can't lock everyone out.
- The next cycle begins when a steward says that the oven is unloaded and back at the soak. While cooling time is left, that gets `ERR still_hot`, unless it has another error.
- On the real clock, cooling counts from when its start is on disk, so a full or slow disk never shortens it. The countdown takes one more write just after that, and if the disk fails in between, `left` stays at `total` until it works again. When one `ADVANCE` passes the moment that cooling is due, the rest of it counts toward cooling.
- Time doesn't count toward a soak or toward cooling while the server is down, since a power cut may have stopped the oven too. Each goes on from where it stopped.
- A name has one open session at a time, and may open another after closing it.
- A name or a label is one printable word of at most 40 bytes. Its case matters, though a command's doesn't. Labels may repeat. `OPEN` refuses a name with an invisible character, even a joiner or an emoji's variation selector.
- Names are compared byte by byte. So "José" typed in two ways, or "ann" with a Cyrillic "а", can be two sessions, and a steward has to copy the name from `STATUS` to get the right one.
- An accepted piece can't be withdrawn, even by a steward. A steward can correct its thickness, as often as needed. It then gets the running table's soak and cooling time, unless that would shorten its cooling once the oven is cooling. It keeps its number, owner, label and time of entry. No session changes.
- A correction that leaves nothing to wait for starts cooling, which counts from then. One that's made while the oven is cooling doesn't restart the countdown.
- For a correction, a piece's soak ended when the countdown started. That's later than the start of cooling only if the disk failed just then, or if an older build left the oven cooling with no cooling time.
- A `CORRECT` that's refused changes no piece, and doesn't count as a refused piece. One that's accepted is logged with the steward, the piece's number and its new thickness.
- Glass that's thicker than the table's last row is refused, since any soak for it would be a guess.
- A mistyped `PIECE`'s key is the word straight after `PIECE`. If that opens no session, the line gets the error for its slip, even while the oven is cooling or the disk is failing.
- `CLEAR` gets `OK` even if the session has no refusals, and `ERR no_session` if its key opens no session. Neither it nor a refusal changes `quiet`.
- A piece keeps the soak and the cooling time that it was given, even if the server restarts with another table, until it's corrected.
- `LIST name` refuses only a name that `TAKEOVER` would, so it takes one with an invisible character.
- The server doesn't start if the table is empty or out of order, if a thicker row has a shorter soak or cooling time, or if only some rows have a cooling time. A row may have up to 10,000 mm, and 1 to 1,000,000 minutes for each time, and may end with LF, CR LF or CR.
- The oven tracks up to 200 open sessions, and 2,000 pieces in a cycle. More get `ERR full`.
- Setting the machine's date changes no soak or cooling time. A restart can lose about 10 seconds of either, even once the glass may come out, besides any time that the server was down or couldn't write to its disk. It takes the same off a session's `quiet`.
- While the disk can't be written, changes get `ERR down`, as does a piece whose refusal can't be saved. `STATUS` and `LIST` still work, but cooling doesn't start, and the glass isn't said to be ready.
- After 30 wrong steward tokens, a public address gets `ERR throttled`, and one more try every 2 seconds. A right token still works. Addresses on this machine or a private network are never throttled, so tokens have to be random.
- When the machine has no room for another connection, a new client gets `ERR busy`. Those who are already talking can go on.
- A connection that's silent for an hour is closed, which doesn't affect any session.
