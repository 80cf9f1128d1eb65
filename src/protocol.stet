// Reads the lines that clients send.
import ./household { Group, Household, Income }
import ./method { Method, Percent, Rate, Step }
import ./name { Name, parse_name }
import ./refusal { Refusal }
import ./repetition { Plan, Times }
import ./sampling { Seed }

pub const max_line_size = 256
pub const max_token_size = max_line_size - "teach ".size

// A connection's first line. What's wrong with a `join` depends on whether there's a roster, so its
// name is none if it's a bad one, and its code is empty if it's missing.
pub type SignIn = join(student: Name?, code: List<u8>) | teach(token: Text)

pub type Command =
  | status
  | publish(Household)
  | end
  | subscribe(Method, Seed?)
  | results(round: Int?)
  // The name is in lower case, but may be an impossible one.
  | explain(student: Text?, round: Int?)
  | repeat(Plan, round: Int?)
  | sample(student: Text?, round: Int?)  // read as `explain` is

pub fn parse_sign_in(line: [u8]) -> SignIn {
  match line.words().list() {
    ["join", name] => :join(parse_name(name.utf8_lossy()), [])
    ["join", name, code] => :join(parse_name(name.utf8_lossy()), code)
    ["teach", token] => :teach(token.utf8_lossy())
    else => fail Refusal.sign_in
  }
}

// A token or a code that isn't one word could never be given in a sign-in line.
pub fn is_word(secret: [u8]) -> Bool { secret.words().list() == [secret] }

pub fn parse_command(line: Str) -> Command {
  words = line.words().list()
  match words {
    ["status"] => :status
    ["publish", ..] => :publish(parse_household(words[1..]))
    ["end"] => :end
    ["subscribe", ..] => parse_subscribe(words[1..])
    ["results"] => :results(none)
    ["results", round] => :results(parse_round(round) else fail Refusal.no_results)
    ["results", ..] => fail Refusal.no_results
    ["explain", ..] => {
      (student, round) = parse_name_and_round(words[1..])
      :explain(student, round)
    }
    ["repeat", ..] => parse_repeat(words[1..])
    ["sample", ..] => {
      (student, round) = parse_name_and_round(words[1..])
      :sample(student, round)
    }
    else => fail Refusal.unknown_command
  }
}

fn parse_round(word: Str) -> Int? { Int.of(try word.parse_digits(10)) }

// Removes the last of the words that begins with `prefix`, and returns the rest of that word.
fn take_option(edit words: List<Text>, prefix: Str) -> Text? {
  at = try words.find_last_where(word => word.starts_with(prefix))
  words.remove(at).trim_prefix(prefix)
}

fn parse_round_option(option: Text?) -> Int? {
  parse_round(try option) else fail Refusal.no_results
}

fn parse_name_and_round(arguments: [Str]) -> (Text?, Int?) {
  var words = arguments.map(word => copy word)
  round = parse_round_option(take_option(edit words, "round="))
  (if words.is_empty() { none } else { words.join(" ").lower_ascii() }, round)
}

fn parse_repeat(arguments: [Str]) -> Command {
  var words = arguments.map(word => copy word)
  seed_digits = take_option(edit words, "seed=") else "1"
  times_digits = take_option(edit words, "times=") else "100"
  round_digits = take_option(edit words, "round=")

  first_seed = parse_seed(seed_digits) else fail Refusal.bad_seed
  method = parse_method(words.map(word => word[..])) else fail Refusal.bad_method("repeat")
  times = parse_times(times_digits) else fail Refusal.bad_times
  if first_seed.checked_add(times - 1) is none { fail Refusal.bad_seed }
  :repeat(Plan { method, first_seed, times }, parse_round_option(round_digits))
}

fn parse_times(word: Str) -> Times? { Times.of(try word.parse_digits(10)) }

fn parse_household(words: [Str]) -> Household {
  [neighborhood, group, income] = words else fail Refusal.bad_household
  Household {
    neighborhood: parse_name(neighborhood) else fail Refusal.bad_name,
    group: Group.from_name(group) else fail Refusal.bad_household,
    income: parse_income(income) else fail Refusal.bad_income,
  }
}

fn parse_income(word: Str) -> Income? { Income.of(try word.parse_digits(10)) }

fn parse_subscribe(arguments: [Str]) -> Command {
  var words = arguments, seed: Seed? = none
  if words.last()?.strip_prefix("seed=") is some(digits) {
    seed = some(parse_seed(digits) else fail Refusal.bad_seed)
    words = words[..words.size - 1]
  }

  :subscribe(parse_method(words) else fail Refusal.bad_method("subscribe"), seed)
}

fn parse_seed(word: Str) -> Seed? { Seed.of(try word.parse_digits(10)) }

// Returns none if the words don't have a method's form, since that advice depends on the command.
fn parse_method(words: [Str]) -> Method? {
  match words {
    ["random", rate] => :random(parse_rate(rate))
    ["systematic", step] => :systematic(parse_step(step) else fail Refusal.bad_step)
    ["cluster", rate] => :cluster(parse_rate(rate))
    ["stratified", _, _, _] => :stratified(
      try group_rate(words, :low),
      try group_rate(words, :middle),
      try group_rate(words, :high),
    )
    else => none
  }
}

fn parse_step(word: Str) -> Step? { Step.of(try word.parse_digits(10)) }

// The percent sign is required, so that 0.5 can't be meant as a half and taken as 0.5%.
pub fn parse_rate(word: Str) -> Rate {
  number = word.strip_suffix("%") else fail Refusal.bad_rate
  percent = Percent.read(number) else fail Refusal.bad_rate
  Rate.of(percent) else fail Refusal.bad_rate
}

fn group_rate(words: [Str], group: Group) -> Rate? {
  for word in words {
    if word.strip_prefix("{group.name}=") is some(rate) { return parse_rate(rate) }
  }

  none
}
