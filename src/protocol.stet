// The text of the protocol. README.md describes it for the authors of clients.
must not panic

import ./players { Points }

pub const max_line_size = 8192
const max_name_size = 64

pub type Command = auth(token: Text) | score(name: Text, points: Points)

pub fn parse_command(line: [u8]) -> Command? {
  match (try line.utf8()).words().list() {
    ["auth", token] => :auth(token)
    ["score", name, points] if is_name(name) =>
      :score(name, try Points.of(try points.parse_digits(10)))
    else => none
  }
}

// Viewers are sent other people's names, so one mustn't be able to break a line or a word.
fn is_name(word: Str) -> Bool {
  1 <= word.size <= max_name_size and word.bytes.all(byte => byte is '!'..='~')
}
