// Generated lessons, compared with a plain model that shares no code with the broker.
import server/scenarios { close, wait }
import ../main { with_any_rate }
import ../refusal { Refusal }
import ./helpers { send, table_of, teach }

with scenarios

// The model knows which households these three subscriptions take, and each gives them all the
// same weight.
table Choice | words: Str            | weight: Int {
  odd        | "systematic 2 seed=2" | 2
  even       | "systematic 2 seed=1" | 2
  rich       | "stratified low=0.01% middle=0.01% high=100% seed=1" | 1
}

type Student = ann | bob | cat

type RoundsBack = Int where 0 <= it <= 2

type Action =
  | come_or_go(Student)
  | choose(Student, Choice)
  | ask_results(Student, rounds_back: RoundsBack)
  | ask_explain(Student, about: Student, rounds_back: RoundsBack)
  | ask_repeat(Student, Choice, rounds_back: RoundsBack)
  | ask_sample(Student, about: Student, rounds_back: RoundsBack)
  | publish_one
  | publish_many
  | publish_and_end

type Actions = List<Action> where it.size <= 16

type Lesson {
  round: Int = 1,
  households: Int = 0,
  choices: Map<Student, Choice> = Map(),
  due: Map<Student, Text> = Map(),   // what each connected student has yet to be sent
  ended: Map<Int, Text> = Map(),     // what `end` sent, by round
  replies: Map<Text, Text> = Map(),  // by each line that has an answer about an ended round
}

fn Lesson.income(self, number: Int) -> Int { number * number * @round }

fn group_of(number: Int) -> Str { ["low", "high", "middle"][number % 3] }

// The numbers of the households in a student's sample, from number `first` on.
fn Lesson.sample(self, student: Student, first: Int) -> List<Int> {
  @taken(@choices.get(student) else return [], first)
}

fn Lesson.taken(self, choice: Choice, first: Int) -> List<Int> {
  List.filled_by(@households + 1 - first, i => first + i).filter(number => match choice {
    :odd => number % 2 == 1
    :even => number % 2 == 0
    :rich => group_of(number) == "high"
  })
}

fn Lesson.sample_lines(self, student: Student, first: Int) -> Text {
  choice = @choices.get(student) else return ""
  @sample(student, first)
    .map(
      n => "household number={n} neighborhood=elm group={group_of(n)} "
        + "income={@income(n)} weight={choice.weight}\n"
    )
    .join("")
}

fn Lesson.mean_cents(self, numbers: [Int]) -> Int {
  (200 * numbers.sum(number => @income(number)) + numbers.size) / (2 * numbers.size)
}

fn dollars(cents: Int) -> Text { "{cents / 100}.{(cents % 100).zero_pad(2)}" }

fn signed(cents: Int) -> Text { ["-", "", "+"][cents.sign() + 1] + dollars(cents.abs()) }

fn Lesson.truth(self) -> Int { @mean_cents(List.filled_by(@households, i => i + 1)) }

fn Lesson.student_line(self, student: Student, choice: Choice) -> Text {
  sample = @taken(choice, 1)
  start = "  student {student.name} {choice.words} size={sample.size} estimate="
  if sample.is_empty() { return start + "none\n" }
  "{start}{dollars(@mean_cents(sample))} error={signed(@mean_cents(sample) - @truth())}\n"
}

// The model leaves these lines to comparison.tests and test/explain_repeat_and_sample.py.
const unmodeled: List<Text> = ["method ", "group ", "why ", "band "]

fn Lesson.results(self) -> Text {
  truth = @truth()
  var text = "results round={@round} households={@households} true_average={dollars(truth)}\n"
  for student in Student.all.sorted_by(student => @choices.get(student) == :rich) {
    text.add(@student_line(student, @choices.get(student) else continue))
  }

  text + "done round={@round}\n"
}

fn Lesson.table_for(self, student: Student, choice: Choice) -> Text {
  rows = @taken(choice, 1).map(n => "{n},elm,{group_of(n)},{@income(n)},{choice.weight}\n")
  table_of("round={@round} student={student.name} {choice.words} size={rows.size}", rows.join(""))
}

// A round ends with at least three households, so none of its samples is empty.
fn Lesson.keep_replies(edit self) {
  truth = "true_average={dollars(@truth())}\n"
  for student, choice in @choices {
    @replies["explain {student.name} round={@round}\n"] = "ok explain round={@round} {truth}"
      + @student_line(student, choice)
      + "neighborhoods town=1 sampled=1\ndone explain\n"

    @replies["sample {student.name} round={@round}\n"] = @table_for(student, choice)
  }

  for choice in Choice.all {
    size = @taken(choice, 1).size
    mean = @mean_cents(@taken(choice, 1))
    spread = "mean={dollars(mean)} bias={signed(mean - @truth())} standard_error=0.00 "
      + "p5={dollars(mean)} p95={dollars(mean)}\n"
    @replies["repeat {choice.words} times=1 round={@round}\n"] =
      "ok repeat round={@round} {choice.words} times=1 {truth}"
        + "sizes lowest={size} mean={size}.00 highest={size} empty=0\n"
        + "weighted {spread}unweighted {spread}done repeat\n"
  }
}

fn Lesson.ask(edit self, student: Student, words: Str, rounds_back: RoundsBack) {
  if not @due.has(student) { @come(student) }
  round = @round - rounds_back
  refusal = if @ended.has(round) { Refusal.not_subscribed } else { :no_results }
  line = "{words} round={round}\n"
  @due[student] = @replies.get(line) else refusal.line()
  @expect_sent(student, if rounds_back == 1 { "{words}\n" } else { line })
}

fn Lesson.ask_sample(edit self, student: Student, about: Student, rounds_back: RoundsBack) {
  if not @due.has(student) { @come(student) }
  round = @round - rounds_back
  line = "sample {about.name} round={round}\n"
  @due[student] = if @ended.has(round) {
    @replies.get(line) else Refusal.not_subscribed.line()
  } else if round != @round or @households == 0 {
    Refusal.no_results.line()
  } else if @choices.get(about) is some(choice) {
    if @choices.get(student) == choice {
      @table_for(about, choice)
    } else {
      Refusal.still_hidden.line()
    }
  } else {
    Refusal.not_subscribed.line()
  }

  is_latest = rounds_back == Int(@households == 0)
  @expect_sent(student, if is_latest { "sample {about.name}\n" } else { line })
}

// Returns the lines that the teacher sends for it.
fn Lesson.publish(edit self, count: Size) -> Text {
  first = @households + 1
  @households += count
  for student in @due.keys() { @due[student] += @sample_lines(student, first) }
  List.filled_by(count, i => "publish elm {group_of(first + i)} {@income(first + i)}\n").join("")
}

fn Lesson.expect_sent(edit self, student: Student, lines: Str) {
  sent = send(student.name, lines)
    .lines()
    .filter(line => not unmodeled.any(start => line.starts_with(start)))
    .map(line => "{line}\n")
    .join("")
  expect sent == @due[student]
  @due[student] = ""
}

fn Lesson.come(edit self, student: Student) {
  @due[student] = "ok joined name={student.name}\n" + @sample_lines(student, 1)
  @expect_sent(student, "join {student.name}\n")
}

fn Lesson.act(edit self, action: Action) {
  match action {
    :come_or_go(student) => if @due.swap_remove(student) is none {
      @come(student)
    } else {
      close(student.name)
      wait(1s)
    }
    :choose(student, choice) => {
      if not @due.has(student) { @come(student) }
      if @choices.has(student) and @households > 0 {
        @due[student] = Refusal.already_sampling.line()
      } else {
        @choices[student] = choice
        @due[student] = "ok subscribed round={@round} {choice.words}\n" + @sample_lines(student, 1)
      }

      @expect_sent(student, "subscribe {choice.words}\n")
    }
    :ask_results(student, rounds_back) => {
      if not @due.has(student) { @come(student) }
      round = @round - rounds_back
      @due[student] = match @ended.get(round) {
        some(results) => "ok results round={round}\n{results}"
        none => Refusal.no_results.line()
      }

      @expect_sent(student, if rounds_back == 1 { "results\n" } else { "results {round}\n" })
    }
    :ask_explain(student, about, rounds_back) => @ask(student, "explain {about.name}", rounds_back)
    :ask_repeat(student, choice, rounds_back) =>
      @ask(student, "repeat {choice.words} times=1", rounds_back)
    :ask_sample(student, about, rounds_back) => @ask_sample(student, about, rounds_back)
    :publish_one => _ = send("teacher", @publish(1))
    :publish_many => _ = send("teacher", @publish(520))  // more than one batch
    :publish_and_end => {
      _ = send("teacher", @publish(3) + "end\n")
      results = @results()
      for student in @due.keys() { @due[student] += results }
      @ended[@round] = results
      @keep_replies()
      self = Lesson { round: @round + 1, due: @due, ended: @ended, replies: @replies }
    }
  }

  for student in @due.keys() { @expect_sent(student, "") }
}

fn check_lesson(actions: [Action]) {
  with_any_rate(() => {
    teach("teacher")
    var lesson = Lesson {}
    for action in actions { lesson.act(action) }
    lesson.act(:publish_and_end)
  })
}

test "each student is sent exactly what a plain model of the lesson says" (actions: Actions) {
  set_time_limit(120s)
  check_lesson(actions)
}

// A quick run generates few lessons, and may have no late student who needs several batches.
test "a lesson with every kind of action agrees with the model" {
  check_lesson([
    :choose(:ann, :rich),
    :choose(:ann, :odd),
    :come_or_go(:cat),
    :publish_one,
    :publish_many,
    :choose(:bob, :even),
    :choose(:ann, :even),
    :ask_sample(:bob, :bob, 0),
    :ask_sample(:bob, :ann, 0),
    :ask_sample(:bob, :cat, 0),
    :come_or_go(:ann),
    :publish_many,
    :come_or_go(:ann),
    :come_or_go(:bob),
    :publish_and_end,
    :publish_one,
    :choose(:cat, :rich),
    :come_or_go(:bob),
    :ask_results(:bob, 1),
    :ask_results(:cat, 0),
    :ask_explain(:cat, :bob, 1),
    :ask_explain(:cat, :cat, 0),
    :ask_repeat(:cat, :rich, 0),
    :ask_sample(:cat, :bob, 1),
    :publish_and_end,
    :ask_results(:ann, 2),
    :ask_explain(:ann, :cat, 2),
    :ask_repeat(:ann, :odd, 2),
    :ask_repeat(:bob, :rich, 1),
    :ask_sample(:ann, :cat, 0),
    :ask_sample(:ann, :cat, 1),
  ])
}
