// Why a line was refused. The client gets "error", the case's name and the advice.
pub table Refusal | advice: Str {
  sign_in         | "begin with: join NAME, or teach TOKEN"
  bad_name        | "a name is 1 to 32 of a-z, 0-9, - and _"
  name_taken      | "someone with that name is connected"
  bad_token       | "that isn't a teacher's token"
  try_later       | "too many wrong tokens"
  unknown_command | "there is no such command"
  teacher_only    | "only a teacher can do that"
  bad_household   | "write: publish NEIGHBORHOOD low|middle|high INCOME"
  bad_income      | "an income is a whole number from 0 to 1000000000"
  round_full      | "a round has at most 100000 households"
}

pub fn Refusal.line(self) -> Text { "error {@name}: {@advice}\n" }
