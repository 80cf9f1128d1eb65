// Reads the lines that clients send.
import ./name { Name, parse_name }
import ./refusal { Refusal }

pub const max_line_size = 256

// A connection's first line.
pub type SignIn = join(Name)

pub fn parse_sign_in(line: Str) -> SignIn {
  match line.words().list() {
    ["join", name] => :join(parse_name(name) else fail Refusal.bad_name)
    else => fail Refusal.sign_in
  }
}
