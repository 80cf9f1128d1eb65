// Reads the teachers' tokens from TEACHERS.
import json
import settings
import server/config
import ./protocol { is_word, max_token_size }

pub fn from_env() -> config.Tokens {
  teachers = config.tokens_from_env("TEACHERS")

  // That table only keeps hashes, so the tokens themselves have to come from the setting.
  listed = settings.secret("TEACHERS") else panic("it was just read")
  if not tokens_in(listed.expose()).all(token => is_word(token) and token.size <= max_token_size) {
    fail config.invalid(
      "TEACHERS",
      "a token with a space in it, or of over {max_token_size} bytes, could never sign in",
    )
  }

  teachers
}

// `tokens_from_env` takes a JSON object from tokens to names, or else name:token pairs.
fn tokens_in(listed: Str) -> List<Text> {
  if json.try_decode<Map<Text, Text>>(listed) is some(owners) { return owners.keys() }
  listed.split(',').map(pair => copy pair.cut(':').1 else panic("each pair has a colon"))
}
