// The students who may join, each with a secret code, as the teacher lists them in STUDENTS.
import settings
import sha256
import server/auth
import server/config
import ./name { Name, parse_name }
import ./protocol
import ./round { max_subscribers }

const max_code_size = 64

pub type Roster { codes: Map<Name, List<u8>> }
  // No code is good for two students.
  claim every student, code in @codes {
    every other, other_code in @codes { student == other or code != other_code }
  }

pub spec fn Roster.gives(self, student: Name, code: [u8]) -> Bool {
  @codes.get(student) is some(own) and own == code
}

pub fn Roster.admits(self, student: Name, code: [u8]) -> Bool {
  claim result == @gives(student, code)

  @codes.get(student) is some(own) and sha256.constant_time_eq(own, code)
}

// Returns none if there's no roster. An empty STUDENTS is a mistake, and doesn't let everyone in.
pub fn from_env(teachers: config.Tokens) -> Roster? {
  // `settings.has` would take an empty variable for one that isn't set.
  if not Env.names().has("STUDENTS") { return none }
  listed = settings.secret("STUDENTS") else fail config.invalid("STUDENTS", "it lists nobody")
  parse(
    listed.expose().exact_bytes(),
    code => auth.verify_token_text(code.utf8_lossy(), teachers) is not none,
  ) catch Invalid { entry, problem } {
    fail config.invalid("STUDENTS", "entry {entry} {problem.reason}")
  }
}

// An entry is told by its place, since what was taken for a name may be a code.
data Invalid { entry: Int, problem: Problem }

table Problem    | reason: Literal {
  too_many       | "is past the limit of 500 students"
  bad_name       | "needs a name of 1 to 32 of a-z, 0-9, - and _"
  repeated_name  | "repeats a name"
  bad_code       | "needs a colon, and then a code of 1 to 64 bytes with no space in it"
  repeated_code  | "repeats a code"
  teachers_token | "has a teacher's token for its code"
}

fn parse(listed: [u8], is_teachers_token: fn([u8]) -> Bool) -> Roster {
  var codes = Map<Name, List<u8>>()
  for pair in listed.split(',') {
    entry = codes.size + 1
    if entry > max_subscribers { fail Invalid { entry, problem: :too_many } }

    (name, rest) = pair.cut(':')
    student = parse_name(name.utf8_lossy()) else fail Invalid { entry, problem: :bad_name }
    if codes.has(student) { fail Invalid { entry, problem: :repeated_name } }

    code = rest else []
    if code.size > max_code_size or not protocol.is_word(code) {
      fail Invalid { entry, problem: :bad_code }
    }

    if codes.any((_, other) => other == code) { fail Invalid { entry, problem: :repeated_code } }
    if is_teachers_token(code) { fail Invalid { entry, problem: :teachers_token } }
    codes[student] = code
  }

  Roster { codes }
}
