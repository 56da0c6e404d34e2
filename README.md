# Annealer

This is a server for a glass studio where several people share one annealer. An annealer is an oven that holds hot glass at a steady temperature, and then cools it slowly so that it won't crack. The server keeps track of who is loading the oven and what's inside, and says when it may start to cool and when the glass may come out. People talk to it over TCP, a line at a time.

The server doesn't drive the oven, and it reads no thermometer. It knows only what it's told and how much time has passed, so a person or a controller has to act on what it says.

- The **soak** is the time that a piece has to spend at the steady temperature. It counts from that piece's own entry. The studio's table gives each thickness a soak and a cooling time.
- A **session** is one person's turn at loading. You open it, declare each piece as it goes in, and close it when you've finished. Opening it gives you a **key**, which shows that the session is yours.
- A **cycle** is one load of the oven. Cooling starts when there's glass inside, every session is closed and every piece has had its soak. After that nothing more gets in. The **countdown** then runs for the longest cooling time of any piece, and when it ends the glass is **ready** to come out.
- A **steward** is someone whom the studio trusts with a secret **token**. Stewards take over abandoned sessions, correct thicknesses, and start the next cycle once the oven has been unloaded.

## Trying it
In this folder, build the server, make a token for a steward called Sam, and start it. This trial has a data folder of its own, and a test clock, so that you don't have to wait for hours.

    stet build
    TOKEN=$(od -An -N16 -tx1 /dev/urandom | tr -d ' ')
    echo "Sam's token is $TOKEN"
    STEWARDS="sam:$TOKEN" DATA=$(mktemp -d) tmp/main --listen 127.0.0.1:7000 --soak-table soak-table.example --test-clock

It warns that it's starting with no data and has no backup, and prints `listening on 127.0.0.1:7000`. Connect to it from a second terminal. `nc 127.0.0.1 7000` will do if you have netcat, and this needs only bash:

    exec 3<>/dev/tcp/127.0.0.1/7000; cat <&3 & cat >&3

Now type each line that follows a `>`. In place of `ANN_KEY` and `BO_KEY`, use the keys that you're given, and in place of `TOKEN`, use the one that was printed in the first terminal.

Ann puts in a thick vase, which needs a soak of two hours. All times are in seconds.

    > OPEN ann
    OK key=ANN_KEY
    > PIECE ANN_KEY 25 vase
    OK soak=7200
    > CLOSE ANN_KEY
    OK

Just before that's up, Bo adds a thin bead. The oven now has to wait for Bo and the bead, even once the vase has had its soak.

    > ADVANCE 7000
    OK
    > OPEN bo
    OK key=BO_KEY
    > PIECE BO_KEY 3 bead
    OK soak=1800
    > ADVANCE 600
    OK
    > STATUS
    OK cycle=1 phase=soaking pieces=2 soak_left=1200 waiting=2
    session owner=bo quiet=600
    piece owner=bo label=bead mm=3 left=1200

When Bo has closed the session and the bead has soaked, cooling starts. This is the moment to turn the oven down.

    > CLOSE BO_KEY
    OK
    > ADVANCE 1200
    OK
    > STATUS
    OK cycle=1 phase=cooling pieces=2 soak_left=0 waiting=1
    cooling owner=ann label=vase mm=25 total=36000 left=36000

Ten hours later the glass is ready. Sam unloads it, brings the oven back up to heat, and starts the next cycle.

    > ADVANCE 36000
    OK
    > LIST
    OK cycle=1 ready=yes ready_in=0 pieces=2
    piece number=1 owner=ann label=vase mm=25 soak_left=0 cool=36000
    piece number=2 owner=bo label=bead mm=3 soak_left=0 cool=7200
    > NEXT TOKEN 1
    OK cycle=2

If you get an `ERR` on the way, the server closes the connection, so press Ctrl-C and connect again. Your keys will still work. To stop the server, press Ctrl-C in the first terminal.

## Running it in a studio
Start it as above, but without `--test-clock`, with your own table, and with a data folder that you keep.

- `--listen` is the address that people connect to. Anyone who can connect can open a session, and nothing is encrypted, so listen only on the studio's own network.
- `--soak-table` names the studio's table, which looks like soak-table.example. Each line has a thickness in millimeters, its soak in minutes and its cooling time in minutes. The lines go from thinnest to thickest, and `#` begins a comment. A piece between two rows gets the thicker row's times. The cooling time may be left out of every row, and is then 0. A piece keeps the times that it was given until it's corrected, even if the server restarts with another table.
- `STEWARDS` lists `name:token` pairs, with commas between them. It can also be a JSON object that maps each token to a name. Whoever starts the server makes the tokens and gives each steward theirs, since the server never shows them. Make each one as above, because length alone doesn't make a token hard to guess. There has to be at least one steward, and each token has to be one word of 16 to 256 bytes, or the server exits with 2 before it listens or touches its data.
- `DATA` names the folder where the oven is saved, which is `data` by default. If that's missing, the server starts with an empty oven. So after the first start, set `DATA_THERE=1`, and it will refuse to start without its data.
- `--test-clock` stops time, so that only `ADVANCE` moves it. A data folder is used always with this flag, or never.

The server exits with 2 for a bad setting, 3 if another server is using its data, 4 if the data is damaged, and 1 for any other failure, such as a port that's in use.

## The protocol
A request is one line of words, of up to 1,024 bytes. The reply is `OK …`, which for a change means that it's on disk, or `ERR word explanation`, after which the server closes the connection. Times are in seconds. NOTES.md has the finer rules, such as how a name may be spelled.

| Request | Reply | What it does |
|-|-|-|
| `OPEN name` | `OK key=KEY` | Opens a session. Keep the key, which works on any connection. |
| `PIECE KEY mm label` | `OK soak=3600` | Declares a piece that has just gone in, and starts its soak. Round its thickness up to whole millimeters. |
| `CLEAR KEY` | `OK` | Says that each of your session's refused pieces has been taken out or declared again. The session stays open. |
| `CLOSE KEY` | `OK` | Says that you've finished loading. It gets `ERR refused_piece` until any refused pieces are cleared. |
| `STATUS` | see below | Says what the oven is waiting for. |
| `LIST`, `LIST name` | see below | Says what's in the oven, and when it may come out. |
| `SOAK mm` | `OK soak=3600` | Looks up a thickness in the table. |
| `COOL mm` | `OK cool=36000` | Looks up its cooling time in the same way. |
| `TAKEOVER TOKEN name` | `OK key=KEY` | A steward gives someone's open session a new key. The old one stops working. |
| `CORRECT TOKEN cycle number mm` | `OK soak=1800 cool=7200` | A steward gives the piece with that number in `LIST` another thickness, and the table's times for it, though cooling that has started is never shortened. The time that it has already soaked counts. Any other number gets `ERR no_piece`, and any cycle but the current one gets `ERR wrong_cycle`. |
| `NEXT TOKEN cycle` | `OK cycle=2` | A steward says that this cycle's glass is out and the oven is back at the soak. While cooling time is left, it gets `ERR still_hot`. |
| `ADVANCE seconds` | `OK` | Moves the test clock forward. |

The first line of a status ends with `waiting=N`, and N lines follow it:

| Line | The oven is waiting for |
|-|-|
| `session owner=ann quiet=600` | Ann to close her session. `quiet` counts from its last accepted `OPEN`, `PIECE` or `TAKEOVER` |
| `refused owner=ann count=1 label=slab mm=60` | a `CLEAR` of the session on the line above. `count` is how many refusals that remembers, and `label` and `mm` are the latest one's, or `label=? mm=0` if it was mistyped, which includes a thickness over 10,000 mm. They don't count in `pieces` |
| `piece owner=ann label=vase mm=25 left=900` | that piece to finish its soak |
| `first_piece` | something to anneal |
| `cooling owner=ann label=vase mm=25 total=36000 left=35800` | the glass to cool. It names the piece with the longest cooling time: on a tie the thickest, and then the first in. `left` rounds up |
| `saving` | the start or the end of cooling to be saved, which takes up to a second unless the disk is failing |
| `unloading` | a steward's `NEXT`, since the glass may come out. The phase stays `cooling` until then |

The first line of a list is `OK cycle=1 ready=no ready_in=37800 pieces=2`, and that many lines follow it. Each accepted piece of this cycle has one, in order of entry: `piece number=1 owner=ann label=vase mm=25 soak_left=200 cool=36000`.
- `ready` is `yes` exactly when `STATUS` says `unloading`.
- Before cooling, `ready_in` is the longest soak left plus the oven's cooling time, which is the earliest that the glass could come out. After that it's the cooling time left. It rounds up.
- `LIST name` gives and counts only that person's lines, with the same numbers. `ready` and `ready_in` are still the whole oven's.

A name or a label can be any word, even `unloading` or `ready=yes`. So a controller should read each field in its place, and not search a reply for those words.

## Limits, and what to do about them

### If you're loading glass
- **Your connection drops.** Your session is still open. Connect again, and use the same key.
- **You lose your key.** Ask a steward to take over your session and give you the new key.
- **You get `ERR down`, or no reply.** The change may or may not have been saved, so look at `STATUS`. It's safe to send it again, but a repeated `PIECE` counts as a second piece or a second refusal, and a repeated `ADVANCE` moves the clock again. If a repeated `OPEN` gets `ERR already_open`, its key is lost.
- **Your piece gets `ERR too_thick` or `ERR full`.** The table has no row for it, or the cycle already has 2,000 pieces. Your session remembers that, on disk, and can't be closed. Take the piece out or declare it again, and then send `CLEAR`. Nothing else forgets a refusal: not an accepted piece, a `TAKEOVER` or a restart with another table. `SOAK` tells you beforehand whether a piece is too thick, and records nothing.
- **You mistype a `PIECE`.** If it has your open session's key, and gets `ERR usage`, `bad_thickness`, `bad_name` or `too_thick`, it counts as a refused piece too. Send the line again, and then `CLEAR`. But nothing is recorded if the key is wrong or isn't the word after `PIECE`, or if the line is too long or isn't UTF-8. The oven won't wait for that piece, so make sure that each one has got `OK` before you close.
- **Your piece was accepted with the wrong thickness.** It can't be withdrawn, and you shouldn't declare it again. Find its cycle and its number in `LIST`, and ask a steward to correct it, whether or not your session is still open.

### If you're a steward
- **Someone loses their key, or leaves without closing.** Send `TAKEOVER`. Either hand them the new key, or look in the oven, declare anything that they hadn't, clear any refused pieces, and close the session. `STATUS` names only their latest refused piece, so look for the others yourself.
- **A thickness is wrong, and the oven is still at the soak.** Send `CORRECT`. If that leaves nothing to wait for, cooling starts at once and can't be undone, so check the number and the thickness first.
- **A thickness is wrong, and the oven is cooling.** `CORRECT` still works, and the countdown keeps its start. The piece gets the longer of its present cooling time and the table's, which is the reply's `cool`. If it hadn't had its new soak when cooling started, the reply and its line in `LIST` end with `short_soak=yes`, and it has to be annealed again. Its `soak_left` stays 0. Each correction decides that mark afresh.
- **You lengthen a piece's cooling time after cooling has started.** It may already have cooled too fast, since the oven was following the old time, and neither `OK` nor `ready=yes` says that it hasn't. Slow the oven to the new time, and have the piece annealed again unless you know that it cooled slowly enough, even if it has no mark.
- **A thickness is wrong, and the glass has been called ready.** That's never taken back. If the glass hasn't cooled for the new time, `CORRECT` gets `ERR cooling` and changes nothing. Keep the oven shut, warn whoever unloads, and send the correction again until it gets `OK`.
- **A piece's cooling time is too long.** It can be shortened only before cooling starts. After that you have to wait it out, even if it came from a mistake in a correction. So correct early, and if cooling is nearly due, open a session to hold the oven at the soak until `LIST` is right.
- **A piece turns out to be thicker than the table's last row.** `CORRECT` gets `ERR too_thick`, and doesn't hold the oven. Open a session to hold it at the soak, or if it's already cooling, correct the piece to the last row and keep the oven shut. Then restart with a table that covers the piece, and correct it again.

### If you look after the oven or the server
- **Nobody turns the oven down.** The countdown runs whether or not anyone did, so a hot oven can be called ready. If nobody will be there when the soak ends, leave a session open, and close it as you turn the oven down. If it was turned down late, ignore `unloading`, and keep it shut for the longest `cool` in `LIST` from then.
- **The power is cut.** Downtime doesn't count toward a soak or toward cooling, which go on from where they stopped. But nothing shows that there was a power cut, and the server can't see that it has chilled the oven. So check the oven's own thermometer, and tell the others. Open a session before cooling starts, which may be seconds after the restart, and declare the pieces again once the oven is hot. If it's already cooling, let the cycle finish, and anneal the glass again.
- **Pieces went in with no cooling time.** That happens if the table has no third column, or if they were saved before the server timed cooling. Such glass is ready as soon as cooling starts, so add the column between cycles. If you add it sooner, a steward has to correct each piece that's inside before cooling starts, or the oven won't wait for it. Adding the column can't hold glass that's already ready, so then keep the oven shut yourself, for as long as `COOL` says.

## What's proved
The compiler proves these for every input. They go by the thicknesses that people declare and the time that the server has counted, and not by the oven's real temperature.

- **Cooling never starts early.** It starts only when no session is open and every piece has had the whole soak that's then on record. The oven waits for nothing else, unless it's empty.
- **Glass is never called ready early.** It's ready exactly when the oven is cooling and the countdown has run for every piece's cooling time. Only then is `NEXT` accepted, and nothing else takes that back. The countdown never starts before the cooling, and its start never moves.
- **A cooling oven stays shut.** Until the next cycle nothing gets in, it doesn't go back to the soak, and no cooling time is shortened.
- **A refused piece holds up the oven.** A `PIECE` with an open session's key is either accepted or remembered as refused, however the words after the key are mistyped. The oven then doesn't cool until a `CLEAR` with that session's key. This leaves out a line that's too long, isn't UTF-8 or can't be saved.
- **A session ends only by a `CLOSE` with its key,** and gets another key only by a `TAKEOVER`. Either way, the old key stops working. A name has one open session, and a key opens one session.
- **An accepted piece gets the table's times for its thickness,** and its soak counts from its entry. It stays on record for the whole cycle, and only a correction alters it.
- **A correction changes only the piece that it names,** in the current cycle. That piece keeps its number, owner, label and time of entry. Until the glass is ready, a steward can make the oven wait for the table's cooling time for any piece. A corrected piece is marked as short of its soak exactly when the oven is cooling, and it hadn't had its new soak by the start of the countdown.
- **Only a steward's token can take over a session, correct a piece or start the next cycle.** The server starts only if there's a steward, and each token that it found is one word of 16 to 256 bytes.
- **`OK` means that a change is saved.** A line is only ever read as the request that it spells, or as a mistyped `PIECE`. It saves only the change that it asks for, besides the time and the start of the countdown. Nothing runs after an error on its connection.
- **`STATUS` and `LIST` give the saved phase.** They say `phase=cooling` exactly when the saved oven is cooling, and `ready=yes` exactly when it's ready.
- **Keys are random, and what others are told doesn't give them away.** Each has 16 new random bytes. No status or list depends on a key, and nor does the refusal of a change that doesn't present it. This says nothing about how long a reply takes.
- **No request hurries a real oven,** and data never moves between the real clock and the test clock.

The proofs take the library's word for the store, the splitting of lines, the clock, random bytes, Unicode's tables, SHA-256 and the check of a token. That a new key isn't already in use is checked on every call: a repeat would panic, and save nothing. `stet prove --list-claims` lists every claim, including finer ones about the table, the timer and what the store may save.

## What's only tested
- Crashes, power cuts, disk faults and dropped connections lose nothing that was confirmed, and requests at the same time take turns.
- Cooling starts and ends within about a second, without anyone asking. After a restart, soaks and cooling go on from where they were, less about 10 seconds.
- The figures and the wording of replies are right. That covers which error a refusal gets, the times in a reply, `short_soak=yes`, and all of `STATUS` and `LIST` but the phase and `ready`.
- A well-formed request is understood, isn't taken for a mistyped piece, and gets its reply.
- The server reads the right table from its file, whatever its line endings, and uses the right clock.
- The server finds the tokens in `STEWARDS`, and each one that it accepts can be sent.
- Keys and tokens stay out of the log and the messages at startup, and keys stay off the disk. A near miss at either is told no more than a wild guess. The log says which steward did what.
- Data that earlier builds saved still opens.
- The server throttles wrong tokens, turns clients away when it's busy, and closes a connection after a silent hour.

## The code
A request passes through these files in src/, in this order.

| File | Its job |
|-|-|
| talk.stet | It reads each line of a connection, and sends the reply. |
| protocol.stet | It parses a line into a request. |
| commands.stet | It carries out a request. status.stet and contents.stet word the replies to `STATUS` and `LIST`. |
| state.stet | It saves a change, under the store's rules in saved_rules.stet. |
| change.stet | It lists the changes that can be asked for, and applies one to the oven. |
| oven.stet | It has the oven, and what always holds of it. The rules for changing it are in oven/, as sessions.stet, phases.stet and corrections.stet. |

main.stet starts the server, with the table from soak_table.stet, the tokens from stewards.stet and the clock from oven_clock.stet. timekeeper.stet starts and ends cooling when nobody is asking. names.stet, session_key.stet, correction.stet, refused_pieces.stet and refusal.stet each define a small type that the others share, and secrecy.stet has only a proof.

A module's own tests are in the .tests file beside it. The scenes in src/scenes/ run the real `main` on a simulated network, disk and clock, and src/model.tests compares its replies with a plain model's. test/run.py runs the built server at its largest size, out of connections, and on the old data that's beside it. To check everything, run `stet prove --thorough` and then `stet test --thorough --scripts`.
