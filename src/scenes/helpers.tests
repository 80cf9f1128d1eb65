// What the scenes of more than one subject share. A helper for just one is beside its tests.
import net
import server/scenarios { write_bytes }
import ../main { token, with_defaults }

with scenarios

// Sends text on the named connection, which stays open, and returns what arrives within a second.
pub fn send(connection: Str, text: Str) -> Text {
  write_bytes(connection, text, 1s).bytes().utf8_lossy()
}

pub fn receive(connection: Str) -> Text { send(connection, "") }

pub fn teach(connection: Str) {
  expect send(connection, "teach {token}\n") == "ok teaching\n"
}

pub fn join(student: Str) {
  expect send(student, "join {student}\n") == "ok joined name={student}\n"
}

pub fn subscribe(student: Str, method: Str) {
  join(student)
  expect send(student, "subscribe {method}\n").starts_with("ok subscribed")
}

// Returns "ok", or the code of the refusal.
pub fn try_method(student: Str, method: Str) -> Text {
  reply = send(student, "subscribe {method}\n")
  if reply.starts_with("ok subscribed ") { "ok" } else { reply.trim_prefix("error ").cut(':').0 }
}

// Publishes households whose neighborhood, group and income all follow from their number.
pub fn publish(first: Int, last: Int) {
  groups = ["low", "middle", "high"]
  for start in first..=last by 500 {
    end = min(start + 499, last)
    var lines = ""
    for n in start..=end { lines.add("publish n{n % 10} {groups[n % 3]} {100 * n}\n") }
    expect send("teacher", lines).ends_with("ok published number={end}\n")
  }
}

pub fn households_in(text: Str) -> List<Text> {
  text.lines().filter(line => line.starts_with("household ")).map(line => copy line)
}

// The small town's true average is 50.00. `systematic 2 seed=1` takes the second of each street.
pub const elm_street = "publish elm low 10\npublish elm low 20\n"
pub const oak_street = "publish oak middle 60\npublish oak high 110\n"
pub const small_town = elm_street + oak_street

pub fn end_round_of(town: Str) {
  expect send("teacher", town + "end\n").contains("\nok ended round=")
}

// Ann and Bob have subscribed to a round of the small town, and read all that it sent them.
pub fn after_small_round(scenario: fn()) {
  with_defaults(() => {
    teach("teacher")
    subscribe("ann", "systematic 2 seed=1")
    subscribe("bob", "random 0.01% seed=1")
    end_round_of(small_town)
    _ = receive("ann") + receive("bob")
    scenario()
  })
}

// Two of the replies that Ann can then get.
pub const ann_explained = """
  ok explain round=1 true_average=50.00
    student ann systematic 2 seed=1 size=2 estimate=65.00 error=+15.00
  group low town=2 sampled=1 town_share=50.00% weighted_share=50.00% town_average=15.00 sample_average=20.00
  group middle town=1 sampled=0 town_share=25.00% weighted_share=0.00% town_average=60.00 sample_average=none
  group high town=1 sampled=1 town_share=25.00% weighted_share=50.00% town_average=110.00 sample_average=110.00
  neighborhoods town=2 sampled=2
  why mix=+12.50 within=+2.50 unweighted=65.00
  done explain

  """

pub const ann_table = """
  ok sample round=1 student=ann systematic 2 seed=1 size=2
  number,neighborhood,group,income,weight
  2,elm,low,20,2
  4,oak,high,110,2
  done sample

  """

pub fn table_of(words: Str, rows: Str) -> Text {
  "ok sample {words}\nnumber,neighborhood,group,income,weight\n{rows}done sample\n"
}

// A scene's named connections can only be closed in order, so a test that resets one dials its own.
pub fn dial(lines: Str) -> net.Conn {
  :ok(socket) = Net.connect("127.0.0.1", 8090) else panic("the broker is listening")
  expect Net.write(socket, lines) is :sent
  socket
}

pub fn read_lines(socket: net.Conn, count: Size) -> Text {
  var bytes = List<u8>()
  while bytes.count(byte => byte == '\n') < count {
    expect Net.read(socket, edit bytes, 4096) is :ok(_)
  }

  bytes.utf8_lossy()
}
