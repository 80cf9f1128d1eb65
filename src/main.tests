// These tests run the real main on a simulated network and clock, so a wait takes no time and a
// race can be repeated.
import json
import runtime
import shlex
import tasks
import server/scenarios { close, wait }
import ./refusal { Refusal }
import ./scenes/helpers { after_small_round, elm_street, end_round_of, households_in, join }
import ./scenes/helpers { oak_street, publish, receive, send, small_town, subscribe, table_of }
import ./scenes/helpers { teach, try_method }

with scenarios

pub const token = "0123456789abcdef0123456789abcdef"

pub const short_token = "4821"

pub fn with_settings(settings: [Str], scenario: fn()) {
  teachers = "TEACHERS=rivera:{token},okafor:{short_token}"
  scenarios.run(main, settings: [teachers, "--listen", "127.0.0.1:8090"] + settings, scenario)
}

pub fn with_defaults(scenario: fn()) { with_settings([], scenario) }

// Many tests allow any rate, since taking a whole group makes a sample easy to foresee.
pub fn with_any_rate(scenario: fn()) { with_settings(["--max-rate", "100%"], scenario) }

// Runs the broker with these settings, and returns what it printed, or none if it's listening. A
// broker that stops has to exit with 2.
fn launch(settings: [Str]) -> Text? {
  variables = settings.map(setting => {
    (name, value) = setting.cut('=')
    if value is some(text) { "{name}={shlex.quote(text)}" } else { copy setting }
  })

  broker = scenarios.start_command("{variables.join(" ")} --listen 127.0.0.1:8090")
  exit_code = try broker.wait_for_exit(1s)
  expect exit_code == 2 and broker.stdout() == ""
  broker.stderr()
}

// The scenario starts the broker itself, with `launch`.
fn before_launch(scenario: fn()) {
  scenarios.run(main, autostart: false, settings: ["TEACHERS=rivera:{token}"], scenario)
}

test "a token that couldn't sign in stops the start, and isn't shown" {
  unusable = each("correct horse battery", "horse".pad_end(251, 'e'))
  before_launch(() => {
    expect launch(["TEACHERS=rivera:{unusable}"]) is some(message)
      and message.contains("TEACHERS")
      and not message.contains("horse")
  })
}

test "a token of 250 bytes signs in" {
  longest = "t".repeat(250)
  ending = each("\n", "\r\n")
  before_launch(() => {
    expect launch(["TEACHERS=rivera:{longest}"]) is none
    expect send("teacher", "teach {longest}{ending}") == "ok teaching\n"
  })
}

// A token with any character in its middle, and a size that's small or near a line's.
type DrawnToken { middle: Middle, padding: Padding }
type Middle = any(Char) | awkward(AwkwardIndex)
type Padding = Int where 0 <= it <= 3 or 242 <= it <= 254

const awkward_texts: List<Text> = ["", " ", "\t", "\r", "\n", ":", ",", "\"", "\\", "}", "é"]
type AwkwardIndex = Int where 0 <= it < awkward_texts.size

type DrawnTokens = List<DrawnToken> where 1 <= it.size <= 3

fn DrawnToken.text(self, position: Int) -> Text {
  middle = match @middle {
    :any(char) => "{char}"
    :awkward(index) => copy awkward_texts[index]
  }

  "{position}{middle}{"t".repeat(@padding)}."
}

fn expect_sign_ins_if_started(tokens: [Text], is_json: Bool) {
  listed = if is_json {
    json.encode(Map.of(tokens, text => (copy text, "teacher")))
  } else {
    tokens.map(text => "teacher:{text}").join(",")
  }

  before_launch(() => {
    if launch(["TEACHERS={listed}"]) is not none { return }
    for i, text in tokens {
      expect send("teacher{i}", "teach {text}\n") == "ok teaching\n"
    }
  })
}

test "if the broker starts, every teacher can sign in" (drawn: DrawnTokens, is_json: Bool) {
  expect_sign_ins_if_started(List.filled_by(drawn.size, i => drawn[i].text(i)), is_json)
}

// Few of the drawn lists have a token that's just too long and nothing else wrong.
test "a second teacher can sign in too, whichever size near a line's her token has" {
  expect_sign_ins_if_started([token, "t".repeat(each(248..=258))], is_json: each(false, true))
}

test "a bad roster stops the start, and no code is shown" {
  listed = each(
    "",
    "ann:k7Qm,Ann:p2Xd",
    "ann:k7Qm,bob:k7Qm",
    "ann:k7 Qm",
    "ann:{token}",
    "k7Qm",
    "k7Qm!:ann",
  )
  before_launch(() => {
    expect launch(["STUDENTS={listed}"]) is some(message)
      and message.contains("STUDENTS")
      and ["k7", "p2Xd", token].all(code => not message.contains(code))
  })
}

test "a highest rate that isn't a rate stops the start" {
  rate = each("0%", "50", "0.5", "100.01%", "33.333%", "-5%", "%", "''")
  before_launch(() => {
    expect launch(["--max-rate", rate]) is some(message) and message.contains("--max-rate")
  })
}

const ann_explained = """
  ok explain round=1 true_average=50.00
    student ann systematic 2 seed=1 size=2 estimate=65.00 error=+15.00
  group low town=2 sampled=1 town_share=50.00% weighted_share=50.00% town_average=15.00 sample_average=20.00
  group middle town=1 sampled=0 town_share=25.00% weighted_share=0.00% town_average=60.00 sample_average=none
  group high town=1 sampled=1 town_share=25.00% weighted_share=50.00% town_average=110.00 sample_average=110.00
  neighborhoods town=2 sampled=2
  why mix=+12.50 within=+2.50 unweighted=65.00
  done explain

  """

test "anyone can have a subscriber's sample explained, and nobody else is sent it" {
  after_small_round(() => {
    for (who, words) in [("ann", ""), ("bob", " ANN"), ("teacher", " ann round=1")] {
      expect send(who, "explain{words}\n") == ann_explained
      expect receive("ann") + receive("bob") + receive("teacher") == ""
    }

    expect send("ann", "explain bob\n") == """
      ok explain round=1 true_average=50.00
        student bob random 0.01% seed=1 size=0 estimate=none
      group low town=2 sampled=0 town_share=50.00% weighted_share=none town_average=15.00 sample_average=none
      group middle town=1 sampled=0 town_share=25.00% weighted_share=none town_average=60.00 sample_average=none
      group high town=1 sampled=0 town_share=25.00% weighted_share=none town_average=110.00 sample_average=none
      neighborhoods town=2 sampled=0
      done explain

      """

    for words in ["eve", "ann=1", "ann bob"] {
      expect send("ann", "explain {words}\n") == Refusal.not_subscribed.line()
    }

    expect send("teacher", "explain\n") == Refusal.not_subscribed.line()
  })
}

test "explain is about any of the last eight rounds, and keeps its place among the replies" {
  with_defaults(() => {
    teach("teacher")
    subscribe("ann", "systematic 2 seed=1")
    _ = send("teacher", small_town)
    _ = receive("ann")
    none_yet = Refusal.no_results.line()
    expect send("ann", "explain\nexplain eve\nexplain round=1\n") == none_yet.repeat(3)
    expect send("teacher", "explain\n") == none_yet
    expect send("teacher", "end\nexplain ann\n").ends_with("done round=1\n" + ann_explained)
    _ = receive("ann")
    expect send("ann", "explain round=0\nexplain round=2\nexplain round=x\n") == none_yet.repeat(3)

    for _ in 2..=8 { end_round_of("publish elm low 1\n") }
    _ = receive("ann")
    status = "ok status round=9 households=0 connected=1 subscribed=0\n"
    expect send("ann", "status\nexplain round=1\nexplain\nstatus\n")
      == status + ann_explained + Refusal.not_subscribed.line() + status

    end_round_of("publish elm low 1\n")
    expect send("teacher", "explain ann round=1\n") == none_yet
  })
}

// Ends a round of each town, with no subscribers, and then Ann joins.
fn after_rounds(towns: [Str], scenario: fn()) {
  with_defaults(() => {
    teach("teacher")
    for town in towns { end_round_of(town) }
    join("ann")
    scenario()
  })
}

// The lines of Ann's repeat, without the bands that are empty.
fn repeated(words: Str) -> List<Text> {
  send("ann", "repeat {words}\n")
    .lines()
    .filter(line => not (line.starts_with("band ") and line.ends_with(" 0")))
    .map(line => copy line)
}

test "anyone can repeat a method, and nobody else is sent it" {
  after_rounds([small_town], () => {
    expect send(each("ann", "teacher"), "repeat systematic 2 times=10\n") == """
      ok repeat round=1 systematic 2 seed=1 times=10 true_average=50.00
      sizes lowest=2 mean=2.00 highest=2 empty=0
      weighted mean=47.00 bias=-3.00 standard_error=14.70 p5=35.00 p95=65.00
      unweighted mean=47.00 bias=-3.00 standard_error=14.70 p5=35.00 p95=65.00
      band -50%     0
      band -45%     0
      band -40%     0
      band -35%     0
      band -30%     6 ##############################
      band -25%     0
      band -20%     0
      band -15%     0
      band -10%     0
      band  -5%     0
      band   0%     0
      band  +5%     0
      band +10%     0
      band +15%     0
      band +20%     0
      band +25%     0
      band +30%     4 ####################
      band +35%     0
      band +40%     0
      band +45%     0
      band +50%     0
      done repeat

      """
    expect receive("ann") + receive("teacher") == ""
  })
}

test "empty samples count among a repeat's sizes, and in nothing after them" {
  after_rounds([small_town], () => {
    expect repeated("cluster 50% round=1 seed=1 times=8") == [
      "ok repeat round=1 cluster 50% seed=1 times=8 true_average=50.00",
      "sizes lowest=0 mean=2.00 highest=4 empty=1",
      "weighted mean=50.00 bias=0.00 standard_error=32.40 p5=15.00 p95=85.00",
      "unweighted mean=50.00 bias=0.00 standard_error=32.40 p5=15.00 p95=85.00",
      "band -50%     3 {"#".repeat(22)}",
      "band   0%     1 {"#".repeat(8)}",
      "band +50%     3 {"#".repeat(22)}",
      "done repeat",
    ]

    expect send("ann", "repeat random 0.01% times=3\n") == """
      ok repeat round=1 random 0.01% seed=1 times=3 true_average=50.00
      sizes lowest=0 mean=0.00 highest=0 empty=3
      done repeat

      """
  })
}

test "a repeat may be a census, whatever the highest rate" {
  method = each("random 100%", "systematic 1")
  after_rounds([small_town], () => {
    expect repeated(method) == [
      "ok repeat round=1 {method} seed=1 times=100 true_average=50.00",
      "sizes lowest=4 mean=4.00 highest=4 empty=0",
      "weighted mean=50.00 bias=0.00 standard_error=0.00 p5=50.00 p95=50.00",
      "unweighted mean=50.00 bias=0.00 standard_error=0.00 p5=50.00 p95=50.00",
      "band   0%   100 {"#".repeat(50)}",
      "done repeat",
    ]
  })
}

test "an error of 2.5% goes away from zero, and a true average of 0 has no chart" {
  after_rounds(
    ["publish elm low 39\npublish elm low 41\n", "publish elm low 0\n".repeat(2)],
    () => {
      expect repeated("systematic 2 times=10 round=1")[4..]
        == ["band  -5%     6 {"#".repeat(30)}", "band  +5%     4 {"#".repeat(20)}", "done repeat"]

      expect send("ann", "repeat systematic 2 times=10\n") == """
        ok repeat round=2 systematic 2 seed=1 times=10 true_average=0.00
        sizes lowest=1 mean=1.00 highest=1 empty=0
        weighted mean=0.00 bias=0.00 standard_error=0.00 p5=0.00 p95=0.00
        unweighted mean=0.00 bias=0.00 standard_error=0.00 p5=0.00 p95=0.00
        done repeat

        """
    },
  )
}

test "a repeat's own words are checked first, and then that its round has ended" {
  with_defaults(() => {
    teach("teacher")
    subscribe("ann", "systematic 2 seed=1")
    _ = send("teacher", small_town) + receive("ann")
    for (words, refusal) in [
      (" random 10%", Refusal.no_results),
      (" random 10% round=1", :no_results),
      (" random 10% times=0", :bad_times),
      (" random 10% times=10001", :bad_times),
      (" random 0%", :bad_rate),
      ("", :bad_method("repeat")),
      (" random 10% seed=9223372036854775807 times=2", :bad_seed),
    ] {
      expect send("ann", "repeat{words}\n") == refusal.line()
    }

    _ = send("teacher", "end\n") + receive("ann")
    expect repeated("random 10% seed=9223372036854775807 times=1")[0]
      == "ok repeat round=1 random 10% seed=9223372036854775807 times=1 true_average=50.00"
    for round in ["0", "2", "x"] {
      expect send("ann", "repeat random 10% round={round}\n") == Refusal.no_results.line()
    }
  })
}

test "a mistyped method is told how to write the command that it was in" {
  after_rounds([small_town], () => {
    methods = "random 10%, systematic 10, cluster 25%, or stratified low=5% middle=10% high=50%\n"
    for line in ["repeat", "repeat randm 10%", "repeat stratified low=5%"] {
      expect send("ann", "{line}\n") == "error bad_method: write: repeat {methods}"
    }

    expect send("ann", "subscribe randm 10%\n") == "error bad_method: write: subscribe {methods}"
  })
}

test "repeats that race with a round come whole, and leave each asker's sample whole" {
  after_rounds([small_town], () => {
    line = "repeat systematic 2 times=10 round=1\n"
    answer = send("ann", line)
    for student in ["bob", "cat", "dan"] { subscribe(student, "systematic 2 seed=1") }
    lines = [("bob", line.repeat(2)), ("cat", line), ("teacher", small_town + "end\n")]
    replies = simulate(only: [], () => tasks.map(lines, ((who, text)) => send(who, text)))

    news = receive("dan")
    expect households_in(news).size == 2 and news.ends_with("done round=2\n")
    expect replies[0].count(answer) == 2 and replies[1].count(answer) == 1
    expect replies[..2].all(reply => reply.replace(answer, "") == news)
  })
}

test "a repeat of over 10,000,000 households in all is told the most times allowed" {
  after_rounds([], () => {
    publish(1, 1001)
    _ = send("teacher", "end\n") + receive("ann")
    expect send("ann", "repeat random 50% times=9991\n")
      == "error too_many_times: for a round with that many households, times is at most 9990\n"
  })
}

const ann_table = """
  ok sample round=1 student=ann systematic 2 seed=1 size=2
  number,neighborhood,group,income,weight
  2,elm,low,20,2
  4,oak,high,110,2
  done sample

  """

test "anyone can get an ended round's sample as a table, and nobody else is sent it" {
  after_small_round(() => {
    for (who, words) in [("ann", ""), ("bob", " ANN"), ("teacher", " round=1 ann")] {
      expect send(who, "sample{words}\n") == ann_table
      expect receive("ann") + receive("bob") + receive("teacher") == ""
    }

    expect send("bob", "sample\n") == table_of("round=1 student=bob random 0.01% seed=1 size=0", "")
  })
}

test "a table that there's no memory for gets one error line, and can be asked for again" {
  after_small_round(() => {
    runtime.simulate_memory_shortage(true)
    expect send("ann", "sample\nsample eve\nstatus\n")
      == Refusal.no_memory.line()
        + Refusal.not_subscribed.line()
        + "ok status round=2 households=0 connected=2 subscribed=0\n"

    runtime.simulate_memory_shortage(false)
    expect send("ann", "sample\n") == ann_table
  })
}

test "a table's round is checked before its name, and a refusal is one line" {
  after_small_round(() => {
    for words in ["eve", "ann bob", "ann=1", "round=1 round=1"] {
      expect send("ann", "sample {words}\n") == Refusal.not_subscribed.line()
    }

    expect send("teacher", "sample\n") == Refusal.not_subscribed.line()
    for words in ["round=0", "round=2", "round=x", "eve round=3"] {
      expect send("ann", "sample {words}\n") == Refusal.no_results.line()
    }

    expect send("ann", "table\n").contains(" sample, ")
  })
}

test "the last eight rounds have tables, which keep their place among the replies" {
  after_small_round(() => {
    for _ in 2..=9 {
      expect try_method("ann", "systematic 2 seed=1") == "ok"
      end_round_of(small_town)
      _ = receive("ann")
    }

    expect send("ann", "sample round=2\nsample round=1\nsample\nstatus\n")
      == ann_table.replace("round=1", "round=2")
        + Refusal.no_results.line()
        + ann_table.replace("round=1", "round=9")
        + "ok status round=10 households=0 connected=2 subscribed=0\n"
  })
}

test "in the open round, a table has the households so far, and doesn't disturb their lines" {
  with_defaults(() => {
    teach("teacher")
    subscribe("ann", "systematic 2 seed=1")
    expect send("ann", "sample\nsample round=1\n") == Refusal.no_results.line().repeat(2)

    _ = send("teacher", "publish elm low 10\n")
    expect send("ann", "sample\n") == table_of("round=1 student=ann systematic 2 seed=1 size=0", "")

    _ = send("teacher", "publish elm low 20\n")
    expect send("ann", "sample\n")
      == "household number=2 neighborhood=elm group=low income=20 weight=2\n"
        + table_of("round=1 student=ann systematic 2 seed=1 size=1", "2,elm,low,20,2\n")

    _ = send("teacher", oak_street)
    expect send("ann", "sample\n")
      == "household number=4 neighborhood=oak group=high income=110 weight=2\n" + ann_table

    _ = send("teacher", "end\n")
    results = receive("ann")
    expect results.starts_with("results round=1 ") and results.contains(" estimate=65.00 ")
  })
}

test "a table is of the latest round that has a household" {
  after_small_round(() => {
    expect try_method("ann", "systematic 2 seed=2") == "ok"
    expect send("ann", "sample\n") == ann_table

    _ = send("teacher", "publish ash low 5\npublish ash low 7\n") + receive("ann")
    expect send("ann", "sample\nsample round=2\n")
      == table_of("round=2 student=ann systematic 2 seed=2 size=1", "1,ash,low,5,2\n").repeat(2)

    expect send("ann", "sample round=1\nsample round=3\n") == ann_table + Refusal.no_results.line()
    expect send("bob", "sample\nsample ann round=1\n") == Refusal.not_subscribed.line() + ann_table
  })
}

test "until its round ends, a table is only for those whose own sample it is" {
  with_defaults(() => {
    teach("teacher")
    join("idle")
    subscribe("ann", "systematic 2 seed=1")
    subscribe("twin", "systematic 2 seed=1")
    subscribe("bob", "systematic 2 seed=2")
    subscribe("cat", "random 0.01% seed=1")
    _ = send("teacher", small_town)
    for who in ["bob", "cat", "idle", "teacher"] {
      _ = receive(who)
      expect send(who, "sample ann\nsample round=1 ann\n") == Refusal.still_hidden.line().repeat(2)
      expect send(who, "sample idle\nsample ann bob\n") == Refusal.not_subscribed.line().repeat(2)
    }

    expect send("teacher", "sample\n") == Refusal.not_subscribed.line()
    expect send("bob", "sample cat\n") == Refusal.still_hidden.line()
    for who in ["ann", "twin"] {
      _ = receive(who)
      expect send(who, "sample ANN\n") == ann_table
    }

    _ = send("teacher", "end\n") + receive("bob")
    expect send("bob", "sample ann\n") == ann_table
  })
}

test "tables that race with a round come whole, and leave each asker's sample whole" {
  after_small_round(() => {
    askers = ["ann", "bob", "cat", "dan", "eve", "fay"]
    for student in askers[2..] { join(student) }
    for student in askers { expect try_method(student, "systematic 2 seed=1") == "ok" }
    subscribe("quiet", "systematic 2 seed=1")
    _ = send("teacher", elm_street)
    lines = askers.map(student => (copy student, "sample ann round=2\nsample ann round=1\n"))
      + [("teacher", oak_street + "end\n")]
    replies = simulate(only: [], () => tasks.map(lines, ((who, text)) => send(who, text)))

    news = receive("quiet")
    expect households_in(news).size == 2 and news.ends_with("done round=2\n")
    early = table_of("round=2 student=ann systematic 2 seed=1 size=1", "2,elm,low,20,2\n")
    late = ann_table.replace("round=1", "round=2")
    for reply in replies[..askers.size] {
      expect reply.count(early) + reply.count(late) == 1 and reply.count(ann_table) == 1
      expect reply.replace(early, "").replace(late, "").replace(ann_table, "") == news
    }
  })
}

// The rest is a plain model of a lesson, which shares no code with the broker. It knows which
// households these three subscriptions take, and each gives them all the same weight.
table Choice | words: Str            | weight: Int {
  odd        | "systematic 2 seed=2" | 2
  even       | "systematic 2 seed=1" | 2
  rich       | "stratified low=0.01% middle=0.01% high=100% seed=1" | 1
}

type Student = ann | bob | cat

type RoundsBack = Int where 0 <= it <= 2

type Action =
  | come_or_go(Student)
  | choose(Student, Choice)
  | ask_results(Student, rounds_back: RoundsBack)
  | ask_explain(Student, about: Student, rounds_back: RoundsBack)
  | ask_repeat(Student, Choice, rounds_back: RoundsBack)
  | ask_sample(Student, about: Student, rounds_back: RoundsBack)
  | publish_one
  | publish_many
  | publish_and_end

type Actions = List<Action> where it.size <= 16

type Lesson {
  round: Int = 1,
  households: Int = 0,
  choices: Map<Student, Choice> = Map(),
  due: Map<Student, Text> = Map(),   // what each connected student has yet to be sent
  ended: Map<Int, Text> = Map(),     // what `end` sent, by round
  replies: Map<Text, Text> = Map(),  // by each line that has an answer about an ended round
}

fn Lesson.income(self, number: Int) -> Int { number * number * @round }

fn group_of(number: Int) -> Str { ["low", "high", "middle"][number % 3] }

// The numbers of the households in a student's sample, from number `first` on.
fn Lesson.sample(self, student: Student, first: Int) -> List<Int> {
  @taken(@choices.get(student) else return [], first)
}

fn Lesson.taken(self, choice: Choice, first: Int) -> List<Int> {
  List.filled_by(@households + 1 - first, i => first + i).filter(number => match choice {
    :odd => number % 2 == 1
    :even => number % 2 == 0
    :rich => group_of(number) == "high"
  })
}

fn Lesson.sample_lines(self, student: Student, first: Int) -> Text {
  choice = @choices.get(student) else return ""
  @sample(student, first)
    .map(
      n => "household number={n} neighborhood=elm group={group_of(n)} "
        + "income={@income(n)} weight={choice.weight}\n"
    )
    .join("")
}

fn Lesson.mean_cents(self, numbers: [Int]) -> Int {
  (200 * numbers.sum(number => @income(number)) + numbers.size) / (2 * numbers.size)
}

fn dollars(cents: Int) -> Text { "{cents / 100}.{(cents % 100).zero_pad(2)}" }

fn signed(cents: Int) -> Text { ["-", "", "+"][cents.sign() + 1] + dollars(cents.abs()) }

fn Lesson.truth(self) -> Int { @mean_cents(List.filled_by(@households, i => i + 1)) }

fn Lesson.student_line(self, student: Student, choice: Choice) -> Text {
  sample = @taken(choice, 1)
  start = "  student {student.name} {choice.words} size={sample.size} estimate="
  if sample.is_empty() { return start + "none\n" }
  "{start}{dollars(@mean_cents(sample))} error={signed(@mean_cents(sample) - @truth())}\n"
}

// The model leaves these lines to comparison.tests and test/explain_and_repeat.py.
const unmodeled: List<Text> = ["method ", "group ", "why ", "band "]

fn Lesson.results(self) -> Text {
  truth = @truth()
  var text = "results round={@round} households={@households} true_average={dollars(truth)}\n"
  for student in Student.all.sorted_by(student => @choices.get(student) == :rich) {
    text.add(@student_line(student, @choices.get(student) else continue))
  }

  text + "done round={@round}\n"
}

fn Lesson.table_for(self, student: Student, choice: Choice) -> Text {
  rows = @taken(choice, 1).map(n => "{n},elm,{group_of(n)},{@income(n)},{choice.weight}\n")
  table_of("round={@round} student={student.name} {choice.words} size={rows.size}", rows.join(""))
}

// A round ends with at least three households, so none of its samples is empty.
fn Lesson.keep_replies(edit self) {
  truth = "true_average={dollars(@truth())}\n"
  for student, choice in @choices {
    @replies["explain {student.name} round={@round}\n"] = "ok explain round={@round} {truth}"
      + @student_line(student, choice)
      + "neighborhoods town=1 sampled=1\ndone explain\n"

    @replies["sample {student.name} round={@round}\n"] = @table_for(student, choice)
  }

  for choice in Choice.all {
    size = @taken(choice, 1).size
    mean = @mean_cents(@taken(choice, 1))
    spread = "mean={dollars(mean)} bias={signed(mean - @truth())} standard_error=0.00 "
      + "p5={dollars(mean)} p95={dollars(mean)}\n"
    @replies["repeat {choice.words} times=1 round={@round}\n"] =
      "ok repeat round={@round} {choice.words} times=1 {truth}"
        + "sizes lowest={size} mean={size}.00 highest={size} empty=0\n"
        + "weighted {spread}unweighted {spread}done repeat\n"
  }
}

fn Lesson.ask(edit self, student: Student, words: Str, rounds_back: RoundsBack) {
  if not @due.has(student) { @come(student) }
  round = @round - rounds_back
  refusal = if @ended.has(round) { Refusal.not_subscribed } else { :no_results }
  line = "{words} round={round}\n"
  @due[student] = @replies.get(line) else refusal.line()
  @expect_sent(student, if rounds_back == 1 { "{words}\n" } else { line })
}

fn Lesson.ask_sample(edit self, student: Student, about: Student, rounds_back: RoundsBack) {
  if not @due.has(student) { @come(student) }
  round = @round - rounds_back
  line = "sample {about.name} round={round}\n"
  @due[student] = if @ended.has(round) {
    @replies.get(line) else Refusal.not_subscribed.line()
  } else if round != @round or @households == 0 {
    Refusal.no_results.line()
  } else if @choices.get(about) is some(choice) {
    if @choices.get(student) == choice {
      @table_for(about, choice)
    } else {
      Refusal.still_hidden.line()
    }
  } else {
    Refusal.not_subscribed.line()
  }

  is_latest = rounds_back == Int(@households == 0)
  @expect_sent(student, if is_latest { "sample {about.name}\n" } else { line })
}

// Returns the lines that the teacher sends for it.
fn Lesson.publish(edit self, count: Size) -> Text {
  first = @households + 1
  @households += count
  for student in @due.keys() { @due[student] += @sample_lines(student, first) }
  List.filled_by(count, i => "publish elm {group_of(first + i)} {@income(first + i)}\n").join("")
}

fn Lesson.expect_sent(edit self, student: Student, lines: Str) {
  sent = send(student.name, lines)
    .lines()
    .filter(line => not unmodeled.any(start => line.starts_with(start)))
    .map(line => "{line}\n")
    .join("")
  expect sent == @due[student]
  @due[student] = ""
}

fn Lesson.come(edit self, student: Student) {
  @due[student] = "ok joined name={student.name}\n" + @sample_lines(student, 1)
  @expect_sent(student, "join {student.name}\n")
}

fn Lesson.act(edit self, action: Action) {
  match action {
    :come_or_go(student) => if @due.swap_remove(student) is none {
      @come(student)
    } else {
      close(student.name)
      wait(1s)
    }
    :choose(student, choice) => {
      if not @due.has(student) { @come(student) }
      if @choices.has(student) and @households > 0 {
        @due[student] = Refusal.already_sampling.line()
      } else {
        @choices[student] = choice
        @due[student] = "ok subscribed round={@round} {choice.words}\n" + @sample_lines(student, 1)
      }

      @expect_sent(student, "subscribe {choice.words}\n")
    }
    :ask_results(student, rounds_back) => {
      if not @due.has(student) { @come(student) }
      round = @round - rounds_back
      @due[student] = match @ended.get(round) {
        some(results) => "ok results round={round}\n{results}"
        none => Refusal.no_results.line()
      }

      @expect_sent(student, if rounds_back == 1 { "results\n" } else { "results {round}\n" })
    }
    :ask_explain(student, about, rounds_back) => @ask(student, "explain {about.name}", rounds_back)
    :ask_repeat(student, choice, rounds_back) =>
      @ask(student, "repeat {choice.words} times=1", rounds_back)
    :ask_sample(student, about, rounds_back) => @ask_sample(student, about, rounds_back)
    :publish_one => _ = send("teacher", @publish(1))
    :publish_many => _ = send("teacher", @publish(520))  // more than one batch
    :publish_and_end => {
      _ = send("teacher", @publish(3) + "end\n")
      results = @results()
      for student in @due.keys() { @due[student] += results }
      @ended[@round] = results
      @keep_replies()
      self = Lesson { round: @round + 1, due: @due, ended: @ended, replies: @replies }
    }
  }

  for student in @due.keys() { @expect_sent(student, "") }
}

fn check_lesson(actions: [Action]) {
  with_any_rate(() => {
    teach("teacher")
    var lesson = Lesson {}
    for action in actions { lesson.act(action) }
    lesson.act(:publish_and_end)
  })
}

test "each student is sent exactly what a plain model of the lesson says" (actions: Actions) {
  set_time_limit(120s)
  check_lesson(actions)
}

// A quick run generates few lessons, and may have no late student who needs several batches.
test "a lesson with every kind of action agrees with the model" {
  check_lesson([
    :choose(:ann, :rich),
    :choose(:ann, :odd),
    :come_or_go(:cat),
    :publish_one,
    :publish_many,
    :choose(:bob, :even),
    :choose(:ann, :even),
    :ask_sample(:bob, :bob, 0),
    :ask_sample(:bob, :ann, 0),
    :ask_sample(:bob, :cat, 0),
    :come_or_go(:ann),
    :publish_many,
    :come_or_go(:ann),
    :come_or_go(:bob),
    :publish_and_end,
    :publish_one,
    :choose(:cat, :rich),
    :come_or_go(:bob),
    :ask_results(:bob, 1),
    :ask_results(:cat, 0),
    :ask_explain(:cat, :bob, 1),
    :ask_explain(:cat, :cat, 0),
    :ask_repeat(:cat, :rich, 0),
    :ask_sample(:cat, :bob, 1),
    :publish_and_end,
    :ask_results(:ann, 2),
    :ask_explain(:ann, :cat, 2),
    :ask_repeat(:ann, :odd, 2),
    :ask_repeat(:bob, :rich, 1),
    :ask_sample(:ann, :cat, 0),
    :ask_sample(:ann, :cat, 1),
  ])
}
