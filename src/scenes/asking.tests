// The questions that anyone may ask.
import server/scenarios { set_disk_fault, wait }
import ./helpers { open, refusal, send, with_example_table, with_server }

with scenarios

test "anyone can look up a soak" {
  with_server(() => {
    expect send("ann", "SOAK 7") == "OK soak=120"
    expect refusal("ann", "SOAK 26") == "too_thick"
    expect send("ann", "soak 25\r") == "OK soak=300"
  })
}

test "anyone can look up a cooling time" {
  with_example_table(() => {
    expect send("ann", "COOL 6") == "OK cool=7200"
    expect send("ann", "COOL 7") == "OK cool=14400"
    expect refusal("ann", "COOL 51") == "too_thick"
    expect refusal("ann", "COOL 0") == "bad_thickness"
  })
}

test "anyone can ask what the oven is waiting for, even when the disk is full" {
  with_server(() => {
    key = open("ann")
    expect send("ann", "PIECE {key} 7 vase") == "OK soak=120"
    wait(20s)
    set_disk_fault(:full)
    expect refusal("ann", "CLOSE {key}") == "down"
    expect send("bo", "STATUS") == """
      OK cycle=1 phase=soaking pieces=1 soak_left=100 waiting=2
      session owner=ann quiet=20
      piece owner=ann label=vase mm=7 left=100
      """
  })
}
