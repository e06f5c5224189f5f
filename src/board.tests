// Runs a Board beside a plain model, which sorts the whole table afresh whenever it's asked.

// Few players, points and viewers, so that ties and overlapping views are common.
type Who = ann | bob | cy | dee | eve | fay | gus
type Small = Int where 0 <= it <= 3
type Seat = Int where 0 <= it <= 1
type Wish = top(Small) | around(Who, Small) | friends(Who, Who, Who)

type Step =
  | score(Who, Small)
  | remove(Who)
  | wait(seconds: Small)
  | watch(Seat, Wish, Detail)
  | unwatch(Seat, Small)
  | reconnect(Seat)
  | catch_up(Seat)
  | catch_up_partly(Seat)
  | search_partly
  | expire_partly(Small)
  | sync(Seat)

const period = 5s

data Earned { who: Who, points: Int, at: MonotonicTime }

// What a client has pieced together from its updates: a rank and perhaps a score for each name.
type Picture = Map<Text, (Int, Int?)>

data Window { wish: Wish, detail: Detail, picture: Picture }
data Client { id: ViewerId, windows: Map<Size, Window> = Map() }

type World {
  board: Board,
  clients: List<Client>,
  history: List<Earned> = [],
  now: MonotonicTime = MonotonicTime.distant_past(),
}

fn World.new() -> World {
  var board = Board(period)
  clients = [Client { id: board.join() }, Client { id: board.join() }]
  World { board, clients }
}

// ## The model

fn World.sorted_table(self) -> List<(Text, Int)> {
  var table = List<(Text, Int)>()
  for who in Who.all {
    live = @history.filter(earned => earned.who == who and @now - earned.at < period)
    if not live.is_empty() { table.push((who.name, live.sum(earned => earned.points))) }
  }

  table.sorted_by(((name, score)) => (-score, name[..]))
}

fn World.true_picture(self, wish: Wish, detail: Detail) -> Picture {
  table = @sorted_table()
  var picture: Picture = Map()
  for at, (name, score) in table {
    is_shown = match wish {
      :top(extra) => at <= extra
      :around(who, radius) =>
        table.find_where(row => row.0 == who.name) is some(center) and (at - center).abs() <= radius
      :friends(a, b, c) => [a, b, c].any(who => who.name == name)
    }

    rank = 1 + table.count(row => row.1 > score)
    if is_shown {
      picture[name] = (rank, if detail is :ranks { none } else { score })
    }
  }

  picture
}

// ## The clients

fn Wish.query(self) -> Query {
  match self {
    :top(extra) => :top(extra + 1)
    :around(who, radius) => :around(who.name, radius)
    :friends(a, b, c) => :friends(Set.of([a, b, c].map(who => Text(who.name))))
  }
}

// Each line of an update has to tell the client something new.
fn Window.apply(edit self, update: Update) {
  for name in update.left { expect @picture.swap_remove(name) is not none }
  for row in update.entered { expect @picture.put(row.name, @cell(row)) is none }
  for row in update.changed {
    expect @picture.put(row.name, @cell(row)) is some(before) and before != @cell(row)
  }
}

fn Window.cell(self, row: Row) -> (Int, Int?) {
  (row.rank, if @detail is :ranks { none } else { row.score })
}

fn World.run(edit self, step: Step) {
  match step {
    :score(who, points) => {
      @history.push(Earned { who, points, at: @now })
      score = @board.add_score(who.name, points, @now) else panic("the score is small")
      expect @sorted_table().has((who.name, score))
    }
    :remove(who) => {
      total = @sorted_table().first_where(row => row.0 == who.name).map(row => row.1)
      @history.retain(earned => earned.who != who)
      expect @board.remove(who.name) == total
    }
    :wait(seconds) => {
      @now += Duration.from_seconds(seconds)
      @board.advance(@now)
    }
    :expire_partly(count) => _ = @board.expire(count)
    :watch(seat, wish, detail) => {
      @expire()
      notice = @board.watch(@clients[seat].id, wish.query(), detail)
      expect (notice is none) == (@clients[seat].windows.size == 64)
      first = notice else return
      var window = Window { wish, detail, picture: Map() }
      window.apply(first.update)
      expect window.picture == @true_picture(wish, detail)
      expect @clients[seat].windows.put(first.number, window) is none
    }
    :unwatch(seat, number) => {
      was_open = @clients[seat].windows.swap_remove(number) is not none
      expect @board.unwatch(ViewId { viewer: @clients[seat].id, number }) == was_open
    }
    :reconnect(seat) => {
      @board.leave(@clients[seat].id)
      @clients[seat] = Client { id: @board.join() }
    }
    :catch_up(seat) => @catch_up(seat)
    :catch_up_partly(seat) => {
      @expire()
      viewer = @clients[seat].id
      if @board.stale_views(viewer).first() is some(id) { @refresh(seat, id) }
      @board.settle(viewer)
    }
    :search_partly => _ = @board.search()
    :sync(seat) => {
      @expire()
      @sync(seat)
      @expect_true_pictures(seat)
    }
  }
}

fn World.expire(edit self) {
  while not @board.expire(2) {}
}

fn World.refresh(edit self, seat: Seat, id: ViewId) {
  notice = @board.refresh(id) else return
  edit window = @clients[seat].windows.get(notice.number) else panic("that view isn't open")
  before = copy window.picture
  window.apply(notice.update)
  expect window.picture != before
}

fn World.catch_up(edit self, seat: Seat) {
  // As in the server, only a viewer that's listed as disturbed gets its updates.
  @expire()
  while not @board.search() {}
  viewer = @clients[seat].id
  if @board.disturbed.has(viewer) {
    @sync(seat)
    expect not @board.disturbed.has(viewer)
  }

  @expect_true_pictures(seat)
}

fn World.sync(edit self, seat: Seat) {
  viewer = @clients[seat].id
  for id in @board.stale_views(viewer) { @refresh(seat, id) }
  @board.settle(viewer)
}

fn World.expect_true_pictures(self, seat: Seat) {
  for _, window in @clients[seat].windows {
    expect window.picture == @true_picture(window.wish, window.detail)
  }
}

// ## The tests

test "every client's picture matches a freshly sorted table" (
  views: [(Wish, Detail); 4],
  steps: List<Step>,
) {
  var world = World()
  for at, (wish, detail) in views { world.run(:watch(at % 2, wish, detail)) }

  // One client keeps up with every step, and the other only catches up now and then.
  for step in steps {
    world.run(step)
    world.catch_up(0)
  }

  world.catch_up(1)

  // Nothing is kept for clients that have gone.
  for client in world.clients { world.board.leave(client.id) }
  expect world.board.views.is_empty() and world.board.viewers.is_empty()
  expect world.board.index.armed.is_empty() and world.board.disturbed.is_empty()
  expect world.board.row_capacity == 0
}

test "totals are right while the table is behind, and pictures once it has caught up" (
  rounds: List<(Who, Small, Small, Step)>,
) {
  var world = World()
  world.run(:watch(0, :top(3), :ranks_and_scores))
  for (who, count, seconds, step) in rounds {
    for points in 0..=count { world.run(:score(who, points)) }
    world.run(:wait(seconds))
    if step is :score(_, _) | :remove(_) | :expire_partly(_) | :search_partly { world.run(step) }
  }

  world.catch_up(0)
}

test "pictures also match while one player is removed and returns, over several periods" (
  rounds: List<(Small, Small, Bool)>,
) {
  var world = World()
  world.run(:watch(0, :around(:ann, 1), :ranks_and_scores))
  for (points, seconds, is_removed) in rounds {
    for who in [Who.ann, Who.bob] { world.run(:score(who, points)) }
    world.run(:wait(seconds))
    if is_removed { world.run(:remove(:ann)) }
    world.catch_up(0)
  }
}

test "pictures also match when a move trips more views than one call can find" (steps: [Step; 8]) {
  var world = World()
  for at in 0..120 { world.run(:watch(at % 2, :top(at % 4), :ranks_and_scores)) }
  world.run(:score(:ann, 1))
  for step in steps { world.run(step) }

  world.run(:sync(1))
  world.catch_up(0)
}

test "pictures also match when there are too many moves to keep" (
  views: [(Wish, Detail); 4],
  steps: [Step; 8],
) {
  var world = World()
  for at, (wish, detail) in views { world.run(:watch(at % 2, wish, detail)) }
  for _ in 0..100 { world.run(:score(:gus, 0)) }
  expect world.board.moves is :too_many
  for step in steps { world.run(step) }

  world.run(:sync(1))
  world.catch_up(0)
}

test "a search finishes, however fast scores come and views are opened or read again" {
  now = MonotonicTime.distant_past()
  var board = Board(period)
  viewers = List.filled_by(640, _ => board.join())
  for viewer in viewers { _ = board.watch(viewer, :top(1), :ranks) }

  var step_count = 1
  _ = board.add_score("ann", 1, now)
  while not board.search() {
    step_count += 1
    expect step_count <= 11
    for viewer in viewers {
      id = ViewId { viewer, number: 1 }
      if not board.index.armed.has(id) { _ = board.refresh(id) }
      _ = board.watch(viewer, :top(1), :ranks)
    }

    _ = board.add_score("ann", 1, now)
  }

  expect step_count == 11 and board.disturbed == Set.of(viewers)
}

test "a move disturbs only the viewers that are near it" {
  now = MonotonicTime.distant_past()
  var board = Board(period)
  for number in 0..1000 { _ = board.add_score("p{number}", 10 * number, now) }
  expect board.search()
  viewers = List.filled_by(1000, _ => board.join())
  for number, viewer in viewers { _ = board.watch(viewer, :around("p{number}", 1), :ranks) }

  _ = board.add_score("p500", 15, now)  // This passes p501.
  expect board.search()
  expect board.disturbed == Set.of(viewers[499..503])
}
