// Starts the real main on a simulated network and clock, so a wait takes no time and a race can be
// repeated. The tests here are about the settings. Each other subject has a file in scenes/.
import json
import shlex
import server/scenarios
import ./scenes/helpers { send }

with scenarios

pub const token = "0123456789abcdef0123456789abcdef"

pub const short_token = "4821"

pub fn with_settings(settings: [Str], scenario: fn()) {
  teachers = "TEACHERS=rivera:{token},okafor:{short_token}"
  scenarios.run(main, settings: [teachers, "--listen", "127.0.0.1:8090"] + settings, scenario)
}

pub fn with_defaults(scenario: fn()) { with_settings([], scenario) }

// Many tests allow any rate, since taking a whole group makes a sample easy to foresee.
pub fn with_any_rate(scenario: fn()) { with_settings(["--max-rate", "100%"], scenario) }

// Runs the broker with these settings, and returns what it printed, or none if it's listening. A
// broker that stops has to exit with 2.
fn launch(settings: [Str]) -> Text? {
  variables = settings.map(setting => {
    (name, value) = setting.cut('=')
    if value is some(text) { "{name}={shlex.quote(text)}" } else { copy setting }
  })

  broker = scenarios.start_command("{variables.join(" ")} --listen 127.0.0.1:8090")
  exit_code = try broker.wait_for_exit(1s)
  expect exit_code == 2 and broker.stdout() == ""
  broker.stderr()
}

// The scenario starts the broker itself, with `launch`.
fn before_launch(scenario: fn()) {
  scenarios.run(main, autostart: false, settings: ["TEACHERS=rivera:{token}"], scenario)
}

test "a token that couldn't sign in stops the start, and isn't shown" {
  unusable = each("correct horse battery", "horse".pad_end(251, 'e'))
  before_launch(() => {
    expect launch(["TEACHERS=rivera:{unusable}"]) is some(message)
      and message.contains("TEACHERS")
      and not message.contains("horse")
  })
}

test "a token of 250 bytes signs in" {
  longest = "t".repeat(250)
  ending = each("\n", "\r\n")
  before_launch(() => {
    expect launch(["TEACHERS=rivera:{longest}"]) is none
    expect send("teacher", "teach {longest}{ending}") == "ok teaching\n"
  })
}

// A token with any character in its middle, and a size that's small or near a line's.
type DrawnToken { middle: Middle, padding: Padding }
type Middle = any(Char) | awkward(AwkwardIndex)
type Padding = Int where 0 <= it <= 3 or 242 <= it <= 254

const awkward_texts: List<Text> = ["", " ", "\t", "\r", "\n", ":", ",", "\"", "\\", "}", "é"]
type AwkwardIndex = Int where 0 <= it < awkward_texts.size

type DrawnTokens = List<DrawnToken> where 1 <= it.size <= 3

fn DrawnToken.text(self, position: Int) -> Text {
  middle = match @middle {
    :any(char) => "{char}"
    :awkward(index) => copy awkward_texts[index]
  }

  "{position}{middle}{"t".repeat(@padding)}."
}

fn expect_sign_ins_if_started(tokens: [Text], is_json: Bool) {
  listed = if is_json {
    json.encode(Map.of(tokens, text => (copy text, "teacher")))
  } else {
    tokens.map(text => "teacher:{text}").join(",")
  }

  before_launch(() => {
    if launch(["TEACHERS={listed}"]) is not none { return }
    for i, text in tokens {
      expect send("teacher{i}", "teach {text}\n") == "ok teaching\n"
    }
  })
}

test "if the broker starts, every teacher can sign in" (drawn: DrawnTokens, is_json: Bool) {
  expect_sign_ins_if_started(List.filled_by(drawn.size, i => drawn[i].text(i)), is_json)
}

// Few of the drawn lists have a token that's just too long and nothing else wrong.
test "a second teacher can sign in too, whichever size near a line's her token has" {
  expect_sign_ins_if_started([token, "t".repeat(each(248..=258))], is_json: each(false, true))
}

test "a bad roster stops the start, and no code is shown" {
  listed = each(
    "",
    "ann:k7Qm,Ann:p2Xd",
    "ann:k7Qm,bob:k7Qm",
    "ann:k7 Qm",
    "ann:{token}",
    "k7Qm",
    "k7Qm!:ann",
  )
  before_launch(() => {
    expect launch(["STUDENTS={listed}"]) is some(message)
      and message.contains("STUDENTS")
      and ["k7", "p2Xd", token].all(code => not message.contains(code))
  })
}

test "a highest rate that isn't a rate stops the start" {
  rate = each("0%", "50", "0.5", "100.01%", "33.333%", "-5%", "%", "''")
  before_launch(() => {
    expect launch(["--max-rate", rate]) is some(message) and message.contains("--max-rate")
  })
}
