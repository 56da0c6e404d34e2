// How the real clock times a soak, up to the start of cooling.
import tasks
import server/scenarios {
  becomes_true, checkpoint, move_clock, power_loss, set_disk_fault, start, wait,
}
import ./helpers { load, open, outcome, restart_after, send, status, with_server }

with scenarios

test "cooling starts by itself, once a thin latecomer has soaked too" {
  with_server(() => {
    since = checkpoint()
    load("ann", 12)
    wait(100s)
    load("bo", 6)
    wait(59s)
    expect status("phase") == "soaking" and not since.was_logged("cooling has started")
    wait(2s)
    expect since.was_logged("cooling has started") and status("phase") == "cooling"
  })
}

test "setting the machine's date changes no soak" {
  with_server(() => {
    load("ann", 6)
    move_clock(each(24h, -24h))
    wait(58s)
    expect status("phase") == "soaking"
    wait(3s)
    expect status("phase") == "cooling"
  })
}

test "a soak goes on from where it was saved, and an outage doesn't count toward it" {
  with_server(() => {
    load("ann", 12)
    wait(65s)
    power_loss()
    wait(5h)
    start([])
    expect status("soak_left").to_int() is some(left) and 55 <= left <= 65
    wait(66s)
    expect status("phase") == "cooling"
  })
}

test "a restart doesn't make an abandoned session look as if it's in use" {
  with_server(() => {
    _ = open("ann")
    wait(5m)
    restart_after(each(:power_cut, :shutdown))
    expect status("quiet").to_int() is some(quiet) and 290 <= quiet <= 300
  })
}

test "cooling waits until it can be saved" {
  with_server(() => {
    load("ann", 6)
    set_disk_fault(:full)
    wait(90s)
    expect send("bo", "STATUS") == "OK cycle=1 phase=soaking pieces=1 soak_left=0 waiting=1\nsaving"
    set_disk_fault(:ok)
    expect becomes_true(5s, () => status("phase") == "cooling")
  })
}

test "an OPEN that races with the last CLOSE is either refused or waited for" {
  with_server(() => {
    key = open("ann")
    expect send("ann", "PIECE {key} 6 cup") == "OK soak=60"
    wait(61s)
    (closed, opened) = simulate(
      only: [],
      () => tasks.all(() => send("ann", "CLOSE {key}"), () => outcome("bo", "OPEN bo")),
    )
    expect closed == "OK"
    expect opened == "cooling" or opened.starts_with("OK key=")
    expect status("phase") == if opened == "cooling" { "cooling" } else { "soaking" }
  })
}
