// What a viewer pieces together from the server's lines. It's written from README.md, uses none of
// the server's code, and panics at any line that tells it nothing new.

pub data Cell { rank: Int, score: Int? = none }

pub type Client {
  pub readonly views: Map<Int, Map<Text, Cell>> = Map(),
  pub readonly replies: List<Text> = [],
  pub readonly update_count: Int = 0,
  unread: Text = "",
  number: Int = 0,  // The view that the next rows belong to.
  rows_due: Int = 0,
}

pub fn Client.new() -> Client { Client {} }

// Takes whatever has arrived, which may end partway through a line.
pub fn Client.receive(edit self, text: Str) {
  all = replace(edit @unread, "") + text
  (lines, rest) = all.cut_last('\n')
  @unread = rest else all
  if rest is none { return }
  for line in lines.split('\n') {
    if @rows_due > 0 { @read_row(line) } else { @read_heading(line) }
  }
}

fn Client.read_heading(edit self, line: Str) {
  match line.words().list() {
    ["view", number, count] => {
      (@number, @rows_due) = (to_int(number), to_int(count))
      if @views.put(@number, Map()) is not none { panic("a view's number was used twice") }
    }
    ["update", number, count] => {
      (@number, @rows_due) = (to_int(number), to_int(count))
      if @rows_due == 0 { panic("an update was empty") }
      @update_count += 1
    }
    else => @replies.push(line)
  }
}

fn Client.read_row(edit self, line: Str) {
  @rows_due -= 1
  edit view = @views.get(@number) else panic("an update was for an unknown view")
  words = line.words().list()
  is_news = match words {
    ["leave", name] => view.swap_remove(name) is not none
    ["enter", _, name, ..] => view.put(name, cell(words)) is none
    ["change", _, name, ..] => view.put(name, cell(words)) is some(before) and before != cell(words)
    else => false
  }

  if not is_news { panic("a row made no sense") }
}

fn cell(words: [Str]) -> Cell {
  Cell { rank: to_int(words[1]), score: words.get(3).map(to_int) }
}

fn to_int(word: Str) -> Int { word.to_int() else panic("that isn't a number") }
