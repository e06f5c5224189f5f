// The text of the protocol. README.md describes it for the authors of clients.
must only panic explicitly

import ./board { Notice }
import ./players { Points }
import ./queries { Friends, Query, Radius, TopCount }
import ./ranking { Row }
import ./updates { Detail }

pub const max_line_size = 8192
const max_name_size = 64

pub type Command =
  | auth(token: Text)
  | score(name: Text, points: Points)
  | watch(query: Query, detail: Detail)
  | unwatch(number: Size)
  | sync

pub fn parse_command(line: [u8]) -> Command? {
  words = (try line.utf8()).words().list()
  match words {
    ["auth", token] => :auth(token)
    ["score", name, points] if is_name(name) =>
      :score(name, try Points.of(try points.parse_digits(10)))
    ["watch", ..] => :watch(try parse_query(words[1..]), :ranks)
    ["watch-scores", ..] => :watch(try parse_query(words[1..]), :ranks_and_scores)
    ["unwatch", number] => :unwatch(try Size.of(try number.parse_digits(10)))
    ["sync"] => :sync
    else => none
  }
}

fn parse_query(words: [Str]) -> Query? {
  match words {
    ["top", count] => :top(try TopCount.of(try count.parse_digits(10)))
    ["around", name, radius] if is_name(name) =>
      :around(name, try Radius.of(try radius.parse_digits(10)))
    ["friends", ..] if words[1..].all(is_name) =>
      :friends(try Friends.of(Set.of(words[1..].map(name => Text(name)))))
    else => none
  }
}

// Viewers are sent other people's names, so one mustn't be able to break a line or a word.
fn is_name(word: Str) -> Bool {
  1 <= word.size <= max_name_size and word.bytes.all(byte => byte is '!'..='~')
}

// The reply to `watch`.
pub fn view_text(notice: Notice) -> Text { notice_text("view", notice) }

pub fn update_text(notice: Notice) -> Text { notice_text("update", notice) }

// The first line says how many follow, so that a client can apply them all at once.
fn notice_text(heading: Str, notice: Notice) -> Text {
  update = notice.update
  var text =
    "{heading} {notice.number} {update.left.size + update.entered.size + update.changed.size}\n"
  for name in update.left { text.add("leave {name}\n") }
  for row in update.entered { add_row(edit text, "enter", row, notice.detail) }
  for row in update.changed { add_row(edit text, "change", row, notice.detail) }
  text
}

fn add_row(edit text: Text, verb: Str, row: Row, detail: Detail) {
  match detail {
    :ranks => text.add("{verb} {row.rank} {row.name}\n")
    :ranks_and_scores => text.add("{verb} {row.rank} {row.name} {row.score}\n")
  }
}
