# Annealer

A TCP line server for a glass studio's shared annealing oven. Each person opens a session, declares pieces as they go in, and closes it. Cooling starts when every session is closed and every piece has soaked, counting from its own entry. The glass may come out once the longest cooling time of any piece has passed since then. The server keeps the record and doesn't drive the oven: a person or a controller acts on `STATUS`. It reads no thermometer, so it knows only how much time has passed.

## Running it

    stet build
    export STEWARDS="sam:$(od -An -N16 -tx1 /dev/urandom | tr -d ' ')"
    tmp/main --listen 127.0.0.1:7000 --soak-table soak-table.example

- `--soak-table` names the studio's table. Each line has a thickness in millimeters, its soak in minutes and its cooling time in minutes, from thinnest to thickest, and `#` begins a comment. A piece between two rows gets the thicker row's times. The cooling time may be left out of every row, and is then 0, as it is for pieces that were saved before the server timed cooling. A piece keeps the time that it was given, so **add the column between cycles**: the oven won't wait for those already inside to cool, unless a steward corrects each of them before cooling starts. Glass with no cooling time is ready as soon as it does, and adding the column can't hold glass that's already ready. Keep the oven shut yourself then, for as long as `COOL` says.
- `STEWARDS` lists `name:token` pairs, with commas between them. It can also be a JSON object that maps each token to a name. Stewards recover abandoned sessions, correct thicknesses and start the next cycle. There has to be at least one, and each token has to be one word of 16 to 256 bytes, or the server exits with 2 before it listens or touches its data. Length alone doesn't make a token random, so make each one as above.
- `DATA` names the folder where the oven is saved, which is `data` by default. If that's missing, the server starts with an empty oven. So after the first start, set `DATA_THERE=1`, and it will refuse to.
- `--test-clock` stops time, so that only `ADVANCE` moves it. A data folder is used always with this flag, or never.

Anyone who can connect can open a session, and nothing is encrypted, so listen only on the studio's own network.

## The protocol
A request is one line of words, of up to 1,024 bytes. The reply is `OK …`, which for a change means that it's on disk, or `ERR word explanation`, after which the server closes the connection. Times are in seconds.

| Request | Reply | What it does |
|-|-|-|
| `OPEN name` | `OK key=KEY` | Opens a session. Keep the key, which works on any connection. |
| `PIECE KEY mm label` | `OK soak=3600` | Declares a piece that has just gone in, and starts its soak. Round its thickness up to whole millimeters. |
| `CLEAR KEY` | `OK` | Says that each of your session's refused pieces has been taken out or declared again. The session stays open. |
| `CLOSE KEY` | `OK` | Says that you've finished loading. It gets `ERR refused_piece` until any refused pieces are cleared. |
| `STATUS` | see below | Says what the oven is waiting for. |
| `LIST`, `LIST name` | see below | Says what's in the oven, and when it may come out. |
| `SOAK mm` | `OK soak=3600` | Looks up a thickness in the table. |
| `COOL mm` | `OK cool=36000` | Looks up its cooling time in the same way. |
| `TAKEOVER TOKEN name` | `OK key=KEY` | A steward gives someone's open session a new key. The old one stops working. |
| `CORRECT TOKEN cycle number mm` | `OK soak=1800 cool=7200` | A steward gives the piece with that number in `LIST` another thickness, and the table's times for it, though cooling that has started is never shortened. The time that it has already soaked counts. Any other number gets `ERR no_piece`, and any cycle but the current one gets `ERR wrong_cycle`. |
| `NEXT TOKEN cycle` | `OK cycle=2` | A steward says that this cycle's glass is out and the oven is back at the soak. While cooling time is left, it gets `ERR still_hot`. |
| `ADVANCE seconds` | `OK` | Moves the test clock forward. |

The first line of a status ends with `waiting=N`, and N lines follow it:

| Line | The oven is waiting for |
|-|-|
| `session owner=ann quiet=600` | Ann to close her session. `quiet` counts from its last accepted `OPEN`, `PIECE` or `TAKEOVER` |
| `refused owner=ann count=1 label=slab mm=60` | a `CLEAR` of the session on the line above. `count` is how many refusals that remembers, and `label` and `mm` are the latest one's, or `label=? mm=0` if it was mistyped, which includes a thickness over 10,000 mm. They don't count in `pieces` |
| `piece owner=ann label=vase mm=25 left=900` | that piece to finish its soak |
| `first_piece` | something to anneal |
| `cooling owner=ann label=vase mm=25 total=36000 left=35800` | the glass to cool. It names the piece with the longest cooling time: on a tie the thickest, and then the first in. `left` rounds up |
| `saving` | the start or the end of cooling to be saved, which takes up to a second unless the disk is failing |
| `unloading` | a steward's `NEXT`, since the glass may come out. The phase stays `cooling` until then |

The first line of a list is `OK cycle=1 ready=no ready_in=37800 pieces=2`, and that many lines follow it. Each accepted piece of this cycle has one, in order of entry: `piece number=1 owner=ann label=vase mm=25 soak_left=200 cool=36000`.
- `ready` is `yes` exactly when `STATUS` says `unloading`.
- Before cooling, `ready_in` is the longest soak left plus the oven's cooling time, which is the earliest that the glass could come out. After that it's the cooling time left. It rounds up.
- `LIST name` gives and counts only that person's lines, with the same numbers. `ready` and `ready_in` are still the whole oven's.

Here a thin latecomer holds up a thick vase. The server has `--test-clock`, and `>` marks what the client sends.

    > OPEN ann
    OK key=ANN_KEY
    > PIECE ANN_KEY 25 vase
    OK soak=7200
    > CLOSE ANN_KEY
    OK
    > ADVANCE 7000
    OK
    > OPEN bo
    OK key=BO_KEY
    > PIECE BO_KEY 3 bead
    OK soak=1800
    > ADVANCE 600
    OK
    > STATUS
    OK cycle=1 phase=soaking pieces=2 soak_left=1200 waiting=2
    session owner=bo quiet=600
    piece owner=bo label=bead mm=3 left=1200
    > CLOSE BO_KEY
    OK
    > ADVANCE 1200
    OK
    > OPEN cy
    ERR cooling the oven is cooling, so wait for the next cycle
    > STATUS
    OK cycle=1 phase=cooling pieces=2 soak_left=0 waiting=1
    cooling owner=ann label=vase mm=25 total=36000 left=36000
    > ADVANCE 36000
    OK
    > LIST bo
    OK cycle=1 ready=yes ready_in=0 pieces=1
    piece number=2 owner=bo label=bead mm=3 soak_left=0 cool=7200

### When something goes wrong
- **Your connection drops.** Your session is still open. Connect again, and use the same key.
- **You get `ERR down`, or no reply.** The change may or may not have been saved, so look at `STATUS`. It's safe to send it again, but a repeated `PIECE` counts as a second piece or a second refusal, and a repeated `ADVANCE` moves the clock again. If a repeated `OPEN` gets `ERR already_open`, its key is lost.
- **Your piece gets `ERR too_thick` or `ERR full`.** Your session remembers that, on disk, and can't be closed. Take the piece out or declare it again, and then send `CLEAR`. Nothing else forgets a refusal: not an accepted piece, a `TAKEOVER` or a restart with another table. `SOAK` tells you beforehand whether a piece is too thick, and records nothing.
- **You mistype a `PIECE`.** If it has your open session's key, and gets `ERR usage`, `bad_thickness`, `bad_name` or `too_thick`, it counts as a refused piece too. Send the line again, and then `CLEAR`. But nothing is recorded if the key is wrong or isn't the word after `PIECE`, or if the line is too long or isn't UTF-8. The oven won't wait for that piece, so make sure that each one has got `OK` before you close.
- **A piece was accepted with the wrong thickness.** Don't declare it again, and it can't be withdrawn. Find its cycle and its number in `LIST`, and ask a steward to send `CORRECT`, whether or not your session is still open. If that leaves nothing to wait for, cooling starts at once and can't be undone, so check the number and the thickness first.
- **The wrong thickness is noticed once the oven is cooling.** `CORRECT` still works, and the countdown keeps its start. The piece gets the longer of its present cooling time and the table's, which is the reply's `cool`. If it hadn't had its new soak when cooling started, the reply and its line in `LIST` end with `short_soak=yes`, and it has to be annealed again. Its `soak_left` stays 0. Each correction decides that mark afresh.
- **A piece is corrected to a longer cooling time after cooling has started.** It may already have cooled too fast, since the oven was following the old time, and neither `OK` nor `ready=yes` says that it hasn't. Slow the oven to the new time, and have the piece annealed again unless you know that it cooled slowly enough, even if it has no mark.
- **It's noticed once the glass may come out.** That's never taken back. If the glass hasn't cooled for the new time, `CORRECT` gets `ERR cooling` and changes nothing. Keep the oven shut, warn whoever unloads, and send the correction again until it gets `OK`.
- **A piece's cooling time is too long.** It can be shortened only before cooling starts. After that you have to wait it out, even if it came from a slip in a correction. So correct early, and if cooling is nearly due, open a session to hold the oven at the soak until `LIST` is right.
- **A piece turns out to be thicker than the table's last row.** `CORRECT` gets `ERR too_thick`, and doesn't hold the oven. Open a session to hold it at the soak, or if it's already cooling, correct the piece to the last row and keep the oven shut. Then restart with a table that covers the piece, and correct it again.
- **Nobody turns the oven down.** The countdown runs whether or not anyone did, so a hot oven can be called ready. If nobody will be there when the soak ends, leave a session open, and close it as you turn the oven down. If it was turned down late, ignore `unloading`, and keep it shut for the longest `cool` in `LIST` from then.
- **Someone loses their key, or leaves without closing.** A steward sends `TAKEOVER`, and either hands them the new key, or looks in the oven, declares anything that they hadn't, clears any refused pieces, and closes the session.
- **The power is cut.** Downtime doesn't count toward a soak or toward cooling, which go on from where they stopped. But nothing shows that there was a power cut, and the server can't see that it has chilled the oven. So check the oven's own thermometer, and tell the others. Open a session before cooling starts, which may be seconds after the restart, and declare the pieces again once the oven is hot. If it's already cooling, let the cycle finish, and anneal the glass again.

## What's proved
These rules go by the time that the server has counted, and a restart forgets any that wasn't saved. That's normally up to 10 seconds.

**The oven**
- It's cooling exactly when no session is open, it has a piece, and every piece has had its whole soak since its own entry or is marked as short of it. Only a cooling oven has such a mark, so when cooling starts, every piece has had the whole soak that's then on record.
- Once it's cooling, nothing shortens its cooling time before the next cycle.
- It's ready exactly when it's cooling, and its countdown has run for every piece's cooling time. Only then is `NEXT` accepted, and nothing else takes that back.
- The countdown never starts before the oven is cooling. An `ADVANCE` starts it at the moment that cooling is due.
- A name has one open session, and a key opens one session.
- A new session's name has no character that Unicode lists as invisible or unprintable.
- `OPEN` and `TAKEOVER` give the session a key that's made of 16 new random bytes, and reply with that key.
- A session ends only by a `CLOSE` with its key, and gets another key only by a `TAKEOVER` of its name. Either way, the old key stops working.
- An accepted piece is recorded with its label, its thickness, the present time and the name that its key belongs to. It gets the table's shortest soak and cooling time for glass at least that thick, and never less than a thinner row's.
- An accepted correction gives that piece its thickness and the table's times for it. In a cooling oven, it keeps its cooling time if that's longer, and is marked exactly when it hadn't had its new soak by the start of the countdown. The piece keeps its number, owner, label and time of entry, and no other piece or session changes. Nothing else alters a piece.
- A correction is accepted exactly when it names the current cycle, the piece exists, the table covers the thickness, and it isn't too late. It's too late only if the oven is ready and the countdown hasn't run for the new cooling time. So one for another cycle never changes a piece.
- A correction that was accepted would be accepted again straight afterward.
- The oven's rules refuse a change only for the reasons given here and in NOTES.md, and then nothing changes but the time and a session's record of its refused piece.
- A `PIECE` with an open session's key is either accepted or remembered as refused, however the words after the key are mistyped. That leaves out a line that's too long or isn't UTF-8, and one that can't be saved. A session with a refused piece can't end, and the oven doesn't cool, until after a `CLEAR` with that session's key.

**Whatever is saved.** These hold for every change to the store, which also checks them as it runs.
- Within a cycle no piece is dropped, or gets another number, owner, label or time of entry, and no new one is dated in the past.
- A change that alters a piece changes no other piece, and no session.
- No piece is marked as short of its soak before the oven is cooling.
- Nothing gets into a cooling oven. Within a cycle it doesn't go back to the soak, no piece's cooling time is shortened, and glass that may come out stays that way. The next cycle starts only once the countdown has run for every piece's cooling time, and has no pieces.
- Within a cycle the start of the countdown never moves, and it isn't dated before the last save.
- A session that has a refused piece doesn't end.
- One change ends or edits one session at most.
- The saved time never goes back, and data never moves between the real clock and the test clock.

**Starting**
- The server opens its data and listens only after checking that there's a steward, and that each token it found in `STEWARDS` is one word of 16 to 256 bytes. Finding them is only tested.

**From a line to the disk**
- A line is only ever read as the request that it spells, or as a mistyped `PIECE` with the key that it gives. None is skipped or run twice, and none is run after an error on its connection.
- A request saves only the change that it asks for, and gets `OK` only after the store has confirmed it. Nothing else changes the oven, apart from the passing of time and the start of the countdown.
- On the real clock, the countdown starts only after the store has shown that cooling is on disk.
- A refused piece, even a mistyped one, is in what's saved, and its refusal is passed on only after the store has confirmed that.
- `TAKEOVER`, `CORRECT` and `NEXT` change nothing unless the library's check has passed their token.
- The real clock counts the machine's steady time from the last time that was saved, and no request moves it further.
- Whenever the server's timer finds that cooling is due to start or to end, it tries to save that. It also tries to save the time once 10 seconds are unsaved, if the oven has any session or any piece. Otherwise, losing them changes no `STATUS`.
- A soak table that's accepted has exactly the rows on the file's lines. They all have a cooling time or none does, and a thicker row's times are never shorter. Reading the file and splitting it into lines are only tested.

**Replies.** For the lines after a reply's first, what they say and that they all reach the reply are only tested.
- `STATUS` says `phase=cooling` exactly when the saved oven is cooling, and `LIST` says `ready=yes` exactly when it's ready.
- For `STATUS`, the server makes a line for each open session, each session with refused pieces and each unfinished soak. It makes the line `unloading` exactly when the saved oven is ready.
- For `LIST`, it makes one line for each piece that was asked for.
- A status or a list doesn't depend on anyone's key. Nor does whether a change is refused, or why, unless it presents that key. This says nothing about how long a reply takes.

The proofs take the library's word for the store, the splitting of lines, the clock, random bytes, Unicode's tables, SHA-256 and the check of a token. That a new key isn't already in use is checked on every call: a repeat would panic, and save nothing.

## What's only tested
- That a well-formed request or table gets past its parser and isn't taken for a slip, whatever the table's line endings, and that `main` passes on the right table and clock.
- That the tokens that are checked are the ones that the library reads from `STEWARDS`, that each can be sent, and that a refusal to start prints none of them.
- That each request gets its reply, which error a refusal gets, how the other replies are worded, and the figures and lines of `STATUS` and `LIST`, such as `quiet`, `left`, `ready_in`, the count of refusals and the order of the lines. So are the times in the replies to `PIECE`, `SOAK`, `COOL` and `CORRECT`, that `short_soak=yes` is shown for a marked piece, and a correction's line in the log.
- That cooling and its countdown start, and end, within about a second without a request, and that soaks, silences and cooling go on from where they were after a restart, even once the glass may come out.
- That dropped connections, crashes and disk faults lose nothing that was confirmed, and that requests at the same time take turns.
- That data from before the server timed cooling, or marked short soaks, still opens.
- That keys and tokens stay out of the log, that keys stay off the disk, and that a near miss at either is told no more than a wild guess.
- `ERR throttled`, `ERR busy`, and closing a connection after a silent hour.

The tests run the real `main` on a simulated network, disk and clock, and compare its replies to four people, and each whole `STATUS` and `LIST`, with a plain model. test/run.py fills the built server from 200 clients at once, has it refuse a piece and a slip from each, corrects every piece before and during cooling, and runs it out of connections.

## The code
In src/, talk.stet reads each line, protocol.stet parses it, and commands.stet carries it out. The rules are in oven.stet, change.stet lists the changes that a command can ask for, and state.stet saves each one, under the rules in saved_rules.stet. status.stet and contents.stet word `STATUS` and `LIST`. timekeeper.stet starts and ends cooling when nobody is asking, and stewards.stet checks the tokens at the start. refusal.stet lists the reasons for refusing a request, and secrecy.stet has only a proof.
