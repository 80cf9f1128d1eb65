// The name of a student or a neighborhood.

pub const max_name_size = 32

// Names are sent to the whole class, so they have nothing that could pass for another field or
// line.
pub type Name = Text where 1 <= it.size <= max_name_size and it.bytes.all(is_name_byte)

fn is_name_byte(byte: u8) -> Bool { byte is 'a'..='z' | '0'..='9' | '-' | '_' }

// Capitals are ignored, so that "Elm" and "elm" are one neighborhood.
pub fn parse_name(word: Str) -> Name? { Name.of(word.lower_ascii()) }

expect parse_name("Oak-Hill_2") == "oak-hill_2"
expect parse_name("a".repeat(32)) is not none
expect parse_name(each("", "a=b", "a b", "a\rb", "é", "a".repeat(33))) is none
