// Reads the lines that clients send.
import ./household { Group, Household, Income }
import ./name { Name, parse_name }
import ./refusal { Refusal }

pub const max_line_size = 256

// A connection's first line.
pub type SignIn = join(Name) | teach(token: Text)

pub type Command = status | publish(Household)

pub fn parse_sign_in(line: Str) -> SignIn {
  match line.words().list() {
    ["join", name] => :join(parse_name(name) else fail Refusal.bad_name)
    ["teach", token] => :teach(token)
    else => fail Refusal.sign_in
  }
}

pub fn parse_command(line: Str) -> Command {
  words = line.words().list()
  match words {
    ["status"] => :status
    ["publish", ..] => :publish(parse_household(words[1..]))
    else => fail Refusal.unknown_command
  }
}

fn parse_household(words: [Str]) -> Household {
  [neighborhood, group, income] = words else fail Refusal.bad_household
  Household {
    neighborhood: parse_name(neighborhood) else fail Refusal.bad_name,
    group: Group.from_name(group) else fail Refusal.bad_household,
    income: parse_income(income) else fail Refusal.bad_income,
  }
}

fn parse_income(word: Str) -> Income? { Income.of(try word.parse_digits(10)) }
