// Checks a student's code or a teacher's token, and limits how many an address may guess.
import server/auth
import server/auth_throttle
import server/config
import server/listener
import ./name { Name }
import ./refusal { Refusal }
import ./roster { Roster }

// Returns the name that the client may join under.
pub fn admit_student(
  connection: listener.Connection,
  asked_name: Name?,
  code: [u8],
  students: Roster?,
) -> Name {
  listed = students else {
    if not code.is_empty() { fail Refusal.sign_in }
    return asked_name else fail Refusal.bad_name
  }

  // Bytes that aren't UTF-8 would grow as text, and let a short code pass for a long one.
  origin = guesser(connection).unless_long_token_text(code.utf8() else "")
  outcome = auth_throttle.attempt(origin, () => {
    if asked_name is some(student) and listed.admits(student, code) { copy student } else { none }
  })

  match outcome {
    :invalid => fail Refusal.bad_code
    :try_later => fail Refusal.try_later
    :valid(student) => student
  }
}

pub fn admit_teacher(connection: listener.Connection, token: Str, teachers: config.Tokens) {
  origin = guesser(connection).unless_long_token_text(token)
  match auth_throttle.attempt(origin, () => auth.verify_token_text(token, teachers)?.subject) {
    :invalid => fail Refusal.bad_token
    :try_later => fail Refusal.try_later
    :valid(_) => {}
  }
}

// `auth_throttle.from_conn` would put no limit on guesses from a local or private address, and
// that's where the class is.
fn guesser(connection: listener.Connection) -> auth_throttle.Source {
  match connection.address() {
    some(address) => auth_throttle.from_forwarded(address)
    // A client that has already hung up has no address, but its commands still run.
    none => auth_throttle.from_request(none, limits_unknown: true)
  }
}
