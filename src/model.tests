// Compares the whole server with a model that's written from SPEC.md and README.md. The model calls
// none of the server's code, and counts each soak down where the server keeps times of entry.
import server/scenarios { close, power_loss, start, write_bytes }
import ./main

type Person = ann | bo

table Glass | mm: Int | soak: Int? {
  bead      | 6       | 60
  cup       | 7       | 120
  vase      | 25      | 300
  slab      | 26      | none
}

table Pause | seconds: Int {
  instant   | 1
  almost    | 59
  minute    | 60
  long      | 300
}

type Step =
  | open(Person)
  | piece(Person, Glass)
  | close(Person)
  | take_over(Person)
  | pause(Pause)
  | next_cycle
  | power_cut

data Model {
  cycle: Int = 1,
  is_cooling: Bool = false,
  loading: List<Person> = [],
  soaks_left: List<Int> = [],
}

// Returns "OK", or the word for why the step is refused.
fn Model.run(edit self, step: Step) -> Text {
  match step {
    :open(person) => {
      if @is_cooling { return "cooling" }
      if @loading.has(person) { return "already_open" }
      @loading.push(person)
    }
    :piece(person, glass) => {
      if @is_cooling { return "cooling" }
      if not @loading.has(person) { return "no_session" }
      @soaks_left.push(glass.soak else return "too_thick")
    }
    :close(person) => {
      if not @loading.has(person) { return "no_session" }
      @loading.retain(other => other != person)
    }
    :take_over(person) => if not @loading.has(person) { return "not_open" }
    :pause(pause) => @soaks_left = @soaks_left.map(left => max(left - pause.seconds, 0))
    :next_cycle => {
      if not @is_cooling { return "not_cooling" }
      self = Model { cycle: @cycle + 1 }
    }
    :power_cut => {}
  }

  if @loading.is_empty() and @soaks_left.max() == 0 { @is_cooling = true }
  "OK"
}

fn Model.summary(self) -> Text {
  phase = if @is_cooling { "cooling" } else { "soaking" }
  waiting = @loading.size
    + @soaks_left.count(left => left > 0)
    + (if @is_cooling or @soaks_left.is_empty() { 1 } else { 0 })
  "OK cycle={@cycle} phase={phase} pieces={@soaks_left.size} soak_left={@soaks_left.max() else 0} waiting={waiting}"
}

const token = "0a1b2c3d4e5f60718293a4b5c6d7e8f9"

// Each person's latest key.
data Client { keys: [Text; 2] = ["none", "none"] }

// Each request has a connection of its own, which is then dropped.
fn send(request: Str) -> Text {
  reply = write_bytes("client", "{request}\n", 10s)
  close("client")
  reply.bytes().utf8_lossy()
}

// Takes the step on the real server, and answers as Model.run does.
fn Client.run(edit self, step: Step, cycle: Int) -> Text {
  reply = send(match step {
    :open(person) => "OPEN {person.name}"
    :piece(person, glass) => "PIECE {@keys[Int(person)]} {glass.mm} {glass.name}"
    :close(person) => "CLOSE {@keys[Int(person)]}"
    :take_over(person) => "TAKEOVER {token} {person.name}"
    :pause(pause) => "ADVANCE {pause.seconds}"
    :next_cycle => "NEXT {token} {cycle}"
    :power_cut => {
      power_loss()
      start([])
      return "OK"
    }
  })

  if step is :open(person) | :take_over(person) and reply.strip_prefix("OK key=") is some(key) {
    @keys[Int(person)] = key.trim()
  }

  match reply.words().list() {
    ["OK", ..] => "OK"
    ["ERR", reason, ..] => reason
    else => reply
  }
}

// Random steps alone seldom finish a cycle, so each round ends with steps that do.
const ending: List<Step> = [:close(:ann), :close(:bo), :pause(:long), :open(:bo), :next_cycle]

type Round = List<Step> where it.size <= 12

test "the server agrees with the model" (first: Round, second: Round) with scenarios {
  set_time_limit(120s)
  scenarios.run(
    main.main,
    settings: [
      "STEWARDS=sam:{token}",
      "--listen",
      "127.0.0.1:8090",
      "--soak-table",
      "soak.txt",
      "--test-clock",
    ],
    files: [("soak.txt", "6 1\n12 2\n25 5\n")],
    () => {
      var model = Model {}, client = Client {}
      opening: List<Step> = [:open(:ann), :piece(:ann, :bead)]
      for step in opening + first + ending + second + ending {
        outcome = client.run(step, model.cycle)
        expect outcome == model.run(step)
        expect send("STATUS").lines().first() == model.summary()
      }
    },
  )
}
