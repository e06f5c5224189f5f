// A table that's sorted afresh from the scores that were posted, and viewers that are compared with
// it. It uses none of the server's code.
import net
import random
import ./client { Cell, Client }
import ./harness { read_some }

const player_count = 100_000

pub type Query = top(Int) | around(Text, Int) | friends(List<Text>)
pub data Viewer { socket: net.Conn, queries: List<Query>, client: Client = Client() }

// The table, with each player's position in it.
pub data Table { rows: List<(Text, Cell)>, positions: Map<Text, Int> }

pub fn sorted_table(scores: Map<Text, Int>) -> Table {
  var rows = List<(Text, Cell)>(), positions = Map<Text, Int>(), rank = 1
  sorted = scores.entry_list().sorted_by(entry => (-entry.value, entry.key[..]))
  for at, entry in sorted {
    if at > 0 and entry.value != sorted[at - 1].value { rank = at + 1 }
    rows.push((entry.key, Cell { rank, score: entry.value }))
    positions[entry.key] = at
  }

  Table { rows, positions }
}

fn Table.view(self, query: Query) -> Map<Text, Cell> {
  match query {
    :top(count) => Map.of_pairs(@rows.first_items(count))
    :around(name, radius) => {
      at = @positions.get(name) else return Map()
      Map.of_pairs(@rows[max(at - radius, 0)..min(at + radius + 1, @rows.size)])
    }
    :friends(names) => Map.of_pairs(names.filter_map(name => copy @rows[try @positions.get(name)]))
  }
}

// Names are as long as they may be.
pub fn any_name(edit rng: random.Rng) -> Text { rng.below(player_count).zero_pad(64) }

pub fn new_viewer(port: net.Port, take queries: List<Query>) -> Viewer {
  socket = net.connect("127.0.0.1", port)
  commands = queries.map(query => match query {
    :top(count) => "watch-scores top {count}\n"
    :around(name, radius) => "watch-scores around {name} {radius}\n"
    :friends(names) => "watch-scores friends {names.join(" ")}\n"
  })

  socket.add(commands.join(""))
  Viewer { socket, queries }
}

// The viewer asks for nothing, so this times out unless every change is pushed.
pub fn Viewer.wait_for(edit self, table: Table) {
  expected = Map.of(List.filled_by(@queries.size, i => i), i => (i + 1, table.view(@queries[i])))
  while @client.views != expected { @client.receive(read_some(@socket)) }
}

// Posts the scores, and checks each total that comes back.
pub fn post(game: net.Conn, edit scores: Map<Text, Int>, edit rng: random.Rng, count: Int) {
  for _ in 0..count by 1000 {
    var commands = "", expected = "", replies = ""
    for _ in 0..1000 {
      (name, points) = (any_name(edit rng), rng.below(1000))
      scores.get_or_insert(name, 0) += points
      commands.add("score {name} {points}\n")
      expected.add("ok {scores[name]}\n")
    }

    game.add(commands)
    while replies.size < expected.size { replies.add(read_some(game)) }
    if replies != expected { panic("a total is wrong") }
  }
}
