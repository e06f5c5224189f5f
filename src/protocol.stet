// The text of the protocol. README.md describes it for the authors of clients.
must only panic explicitly

import ./board { Notice }
import ./players { Points }
import ./postings { Change, Outcome }
import ./queries { Friends, Query, Radius, TopCount }
import ./ranking { Row }
import ./updates { Detail }

pub const max_line_size = 8192
const max_name_size = 64

pub type Command =
  | auth(token: Text)
  | score(name: Text, points: Points, id: Text?)
  | remove(name: Text)
  | watch(query: Query, detail: Detail)
  | unwatch(number: Size)
  | sync

pub fn parse_command(line: [u8]) -> Command? {
  claim if result is some(:score(name, _, _)) { is_one_word(name) }

  words = (try line.utf8()).words().list()
  match words {
    ["auth", token] => :auth(token)
    ["score", name, points] if is_name(name) => :score(name, try parse_points(points), none)
    ["score", name, points, id] if is_name(name) and is_name(id) =>
      :score(name, try parse_points(points), id)
    ["remove", name] if is_name(name) => :remove(name)
    ["watch", ..] => :watch(try parse_query(words[1..]), :ranks)
    ["watch-scores", ..] => :watch(try parse_query(words[1..]), :ranks_and_scores)
    ["unwatch", number] => :unwatch(try Size.of(try number.parse_digits(10)))
    ["sync"] => :sync
    else => none
  }
}

// Returns what the command would do to the table, if that game sent it.
pub fn Command.change(self, game: Str) -> Change? {
  match self {
    :score(name, points, id) => :score(postings.of_game(game, name, points, id))
    :remove(name) => :removal(name)
    :auth(_) | :watch(_, _) | :unwatch(_) | :sync => none
  }
}

fn parse_points(word: Str) -> Points? { Points.of(try word.parse_digits(10)) }

fn parse_query(words: [Str]) -> Query? {
  match words {
    ["top", count] => :top(try TopCount.of(try count.parse_digits(10)))
    ["around", name, radius] if is_name(name) =>
      :around(name, try Radius.of(try radius.parse_digits(10)))
    ["friends", ..] if words[1..].all(is_name) =>
      :friends(try Friends.of(Set.of(words[1..].map(name => Text(name)))))
    else => none
  }
}

// Viewers are sent other people's names, so one mustn't be able to break a line or a word. An
// id has the same form.
fn is_name(word: Str) -> Bool {
  1 <= word.size <= max_name_size and word.bytes.all(byte => byte is '!'..='~')
}

pub table outcome_reply(outcome: Outcome) -> Text {
  :counts(total)  => "ok {total}\n"
  :removed(total) => "ok {total}\n"
  :no_such_player => "error no-such-player\n"
  :id_used        => "error id-used\n"
  :full           => "error full\n"
  :too_large      => "error score-too-large\n"
  :not_saved      => "error not-saved\n"
  :in_doubt       => "bye not-saved\n"
}

// The replies to a burst, which end at any `bye`.
pub fn burst_reply(outcomes: [Outcome]) -> Text {
  var text = ""
  for outcome in outcomes {
    text.add(outcome_reply(outcome))
    if outcome is :in_doubt { break }
  }

  text
}

// The reply to `watch`.
pub fn view_text(notice: Notice) -> Text {
  claim result == spelled("view", notice)

  notice_text("view", notice)
}

pub fn update_text(notice: Notice) -> Text {
  claim result == spelled("update", notice)

  notice_text("update", notice)
}

// The first line says how many follow, so that a client can apply them all at once.
fn notice_text(heading: Str, notice: Notice) -> Text {
  claim result == spelled(heading, notice)

  update = notice.update
  var text =
    "{heading} {notice.number} {update.left.size + update.entered.size + update.changed.size}\n"
  add_leavers(edit text, update.left)
  add_rows(edit text, "enter", update.entered, notice.detail)
  add_rows(edit text, "change", update.changed, notice.detail)
  text
}

fn add_leavers(edit text: Text, names: [Text]) {
  claim text == old text + joined(names.map(name => spaced("leave", name)))

  for name in names { text.add("leave {name}\n") }
}

fn add_rows(edit text: Text, verb: Str, rows: [Row], detail: Detail) {
  claim text == old text + joined(rows.map(row => row_line(verb, row, detail)))

  for row in rows {
    match detail {
      :ranks => text.add("{verb} {row.rank} {row.name}\n")
      :ranks_and_scores => text.add("{verb} {row.rank} {row.name} {row.score}\n")
    }
  }
}

// ## What the text has to say

pub spec fn spelled(heading: [u8], notice: Notice) -> [u8] { joined(lines_of(heading, notice)) }

spec fn joined(lines: [[u8]]) -> [u8] { lines.flat_map(line => line + ['\n']) }

// A notice's lines, as README.md describes them.
spec fn lines_of(heading: [u8], notice: Notice) -> [[u8]] {
  body = notice.update.left.map(name => spaced("leave", name))
    + notice.update.entered.map(row => row_line("enter", row, notice.detail))
    + notice.update.changed.map(row => row_line("change", row, notice.detail))
  [spaced(spaced(heading, signed_decimal(notice.number)), signed_decimal(body.size))] + body
}

spec fn row_line(verb: [u8], row: Row, detail: Detail) -> [u8] {
  line = spaced(spaced(verb, signed_decimal(row.rank)), row.name)
  if detail is :ranks { line } else { spaced(line, signed_decimal(row.score)) }
}

spec fn spaced(first: [u8], second: [u8]) -> [u8] { first + [' '] + second }

pub spec fn is_one_word(bytes: [u8]) -> Bool {
  bytes.size > 0 and every byte in bytes { byte > ' ' }
}

// A client that splits the text at each line feed gets just those lines. So no player's name can
// forge a row or a reply, or put the count in the first line out.
pub proof fn lines_read_back(heading: [u8], notice: Notice) {
  require is_one_word(heading), every name in notice.update.left { is_one_word(name) }
  require every row in notice.update.entered + notice.update.changed { is_one_word(row.name) }
  claim spelled(heading, notice).parts('\n') == lines_of(heading, notice) + [[]]

  splitting_undoes_joining(lines_of(heading, notice))
}

proof fn splitting_undoes_joining(lines: [[u8]]) {
  require every line in lines { not line.has('\n') }
  claim joined(lines).parts('\n') == lines + [[]]

  if lines.size > 0 {
    splitting_undoes_joining(lines[1..])
    parts_join(lines[0], '\n', joined(lines[1..]))
  }
}
