// Searches for an order of moves that brings a group of stages to their goals. A stage only stops
// at its start, its goal or one of its parking positions, or at a turn to take up its backlash.
// Going by way of a turn is one move here, and only becomes two hops in the result.
import ./geometry { Design, Position, Space, Stretch }

// A place where a stage may stop, and the space that it takes up there.
pub data Spot { position: Position, space: Space }

fn Spot.of(design: Design, position: Position) -> Spot {
  Spot { position, space: design.sweep(Stretch.at(position)) }
}

// A stage as the search sees it. It starts at the first spot, and has to end at `spots[goal]`.
pub data Piece {
  name: Text,
  spots: List<Spot>,
  goal: u8,
  first_stops: List<Spot?>,  // on the way from each spot to the goal
  ways_home: List<Space?>,   // the least that it has to sweep from each, or none at the goal
  reach: Space,              // all that it could ever take up
} where goal < spots.size and first_stops.size == spots.size and ways_home.size == spots.size

pub fn Piece.movable(name: Str, design: Design, start: Position, goal: Position) -> Piece {
  var positions: List<Position> = [start]
  positions.push_unique(goal)
  for parking in design.parking { positions.push_unique(parking) }
  spots = positions.map(position => Spot.of(design, position))
  first_stops = positions.map(from => design.first_stop(from, goal).map(at => Spot.of(design, at)))
  ways_home = positions.map(from => way_home(design, positions, from, goal))
  var reach = spots[0].space
  for spot in spots { reach = reach.joined(spot.space) }
  for stop in first_stops { reach = reach.joined(stop?.space else continue) }
  Piece { name, spots, goal: if goal == start { 0 } else { 1 }, first_stops, ways_home, reach }
}

// From the wrong side for its backlash, or from too near, a stage has to go at least as far as the
// nearest stop that it can finish from, and then to its goal.
fn way_home(design: Design, positions: [Position], from: Position, goal: Position) -> Space? {
  if from == goal { return none }
  first_stop = design.first_stop(from, goal)
  straight = design.sweep(Stretch { from, to: goal })
  if first_stop == goal { return straight }

  var turns = positions.filter(at => at != goal and design.first_stop(at, goal) == goal)
  if first_stop is some(turn) { turns.push(turn) }
  straight.joined(design.sweep(Stretch.at(turns.min_by(at => (at - goal).abs()) else goal)))
}

// A stage that can't be moved, and may be anywhere along the stretch.
pub fn Piece.fixed(name: Str, design: Design, stretch: Stretch) -> Piece {
  spot = Spot { position: stretch.from, space: design.sweep(stretch) }
  Piece { name, spots: [spot], goal: 0, first_stops: [spot], ways_home: [none], reach: spot.space }
}

pub fn Piece.start_space(self) -> Space { @spots[0].space }
pub fn Piece.goal_space(self) -> Space { @spots[@goal].space }

// All that a move from one spot to another takes up, or none if the piece can't make it. With a
// turn, any of its three stops may be between the other two.
fn Piece.sweep(self, from: Int, to: Int) -> Space? {
  straight = @spots[from].space.joined(@spots[to].space)
  if to == @goal { straight.joined(try @first_stops[from]?.space) } else { straight }
}

// With no room to turn, a piece has to stop somewhere else first.
fn Piece.moves_home(self, from: Int) -> Int {
  if from == @goal { 0 } else if @first_stops[from] is none { 2 } else { 1 }
}

pub data Hop { stage: Text, path: Stretch, sweep: Space }

fn Piece.hop(self, from: Spot, to: Spot) -> Hop {
  path = Stretch { from: from.position, to: to.position }
  Hop { stage: @name, path, sweep: from.space.joined(to.space) }
}

// `impossible` means that every order was ruled out.
pub type Outcome = found(List<Hop>) | impossible | too_hard

// A spot for each piece, and the move that led to it from an earlier layout.
data Layout { spots: List<u8>, arrived_by: Branch? }

// A move from a layout that has been visited. The search visits the lowest `rank` next.
data Branch { layout: Size, piece: Size, spot: u8, moves: Int, rank: (Int, Int) }

// `shortest` is A*, which finds the fewest moves but tries every combination of choices that don't
// matter. `quickest` heads for the goal, and avoids those by preferring a move that it hasn't yet
// tried at that distance from it. Both find a plan in the end, if there is one.
pub type Strategy = shortest | quickest

// `work_left` is counted in tests of one box against another, so that the outcome doesn't depend on
// the machine.
pub fn find(pieces: [Piece], strategy: Strategy, edit work_left: Int) -> Outcome {
  var visited = List<Layout>(), seen = Set<List<u8>>(), branches = Heap<Branch>()
  var tried = Set<(Size, u8, Int)>()
  var layout = Layout { spots: List.filled(pieces.size, u8(0)), arrived_by: none }
  loop {
    if not seen.has(layout.spots) {
      if every i, piece in pieces { layout.spots[i] == piece.goal } {
        return :found(hops_to(layout, visited, pieces))
      }

      if work_left <= 0 { return :too_hard }
      moves = (layout.arrived_by?.moves else 0) + 1
      for_each_clear_move(pieces, layout.spots, (piece, spot, moves_left) => {
        rank = match strategy {
          :shortest => (moves + moves_left, moves_left)
          :quickest => (if tried.add((piece, spot, moves_left)) { 0 } else { 1 }, moves_left)
        }

        branches.push(Branch { layout: visited.size, piece, spot, moves, rank }, is_better)
      })

      work_left -= pieces.sum(piece => piece.spots.size) * (pieces.size + branch_overhead)
      seen.add(layout.spots)
      visited.push(layout)
    }

    branch = branches.pop(is_better) else return :impossible
    layout = Layout { spots: visited[branch.layout].spots, arrived_by: branch }
    layout.spots[branch.piece] = branch.spot
  }
}

// What it costs to queue a branch, in the units of `work_left`.
const branch_overhead = 100

fn is_better(a: Branch, b: Branch) -> Bool { a.rank < b.rank }

// Calls `visit` with each piece that's involved and each spot that it can reach in one move, and a
// number of moves that would still be needed after that.
fn for_each_clear_move(pieces: [Piece], spots: [u8], visit: fn(Size, u8, Int)) {
  spaces = List.filled_by(pieces.size, i => pieces[i].spots[spots[i]].space)
  goals = pieces.map(piece => piece.goal_space())
  moves_home = List.filled_by(pieces.size, i => pieces[i].moves_home(spots[i]))
  ways_home = List.filled_by(pieces.size, i => pieces[i].ways_home[spots[i]])
  crossings = List.filled_by(pieces.size, i => count_crossings(ways_home, i, spaces[i], goals[i]))
  is_involved = involved(pieces, spots, spaces)

  for mover, piece in pieces {
    if not is_involved[mover] { continue }
    for index, spot in piece.spots {
      if index == spots[mover] { continue }
      sweep = piece.sweep(spots[mover], index) else continue
      if obstacle(spaces, mover, sweep) is not none { continue }

      new_way = piece.ways_home[index]
      new_crossings = count_crossings(ways_home, mover, spot.space, goals[mover])
      var moves_left = least_moves(piece.moves_home(index), new_crossings)
      for other, space in spaces {
        if other == mover { continue }
        goal = goals[other]
        change = crossing(new_way, space, goal) - crossing(ways_home[mover], space, goal)
        moves_left += least_moves(moves_home[other], crossings[other] + change)
      }

      visit(mover, u8(index), moves_left)
    }
  }
}

// Marks one piece that has to move, and those that its moves depend on, and so on. The rest can
// neither open nor obstruct a marked piece's move. So any plan can be reordered to begin with a
// marked piece, and the search needn't try every order of moves that are unrelated.
fn involved(pieces: [Piece], spots: [u8], spaces: [Space]) -> List<Bool> {
  var is_marked = List.filled(pieces.size, false), waiting = List<Int>()

  // A piece that's only parked comes last, since bringing it back early would undo its move.
  away = List.filled_by(pieces.size, i => i).filter(i => spots[i] != pieces[i].goal)
  if away.min_by(i => pieces[i].goal == 0) is some(first) { waiting.push(first) }

  while waiting.pop() is some(mover) {
    if replace(edit is_marked[mover], true) { continue }
    for index in 0..pieces[mover].spots.size {
      if index == spots[mover] { continue }
      sweep = pieces[mover].sweep(spots[mover], index) else continue
      if obstacle(spaces, mover, sweep) is some(other) {
        waiting.push(other)
      } else {
        for other, piece in pieces {
          if not is_marked[other] and piece.reach.meets(sweep) { waiting.push(other) }
        }
      }
    }
  }

  is_marked
}

// The first other piece that's in the way of a move.
fn obstacle(spaces: [Space], mover: Int, sweep: Space) -> Int? {
  for other, space in spaces {
    if other != mover and space.meets(sweep) { return other }
  }

  none
}

// 1 if a piece is in another's way both where it is and at its goal, and otherwise 0.
fn crossing(way: Space?, space: Space, goal: Space) -> Int {
  if way is some(sweep) and sweep.meets(space) and sweep.meets(goal) { 1 } else { 0 }
}

// How many other pieces can't get home until this one is parked somewhere else.
fn count_crossings(ways_home: [Space?], piece: Int, space: Space, goal: Space) -> Int {
  ways_home.sum(way => crossing(way, space, goal)) - crossing(ways_home[piece], space, goal)
}

// A piece that has yet to be parked needs two moves, whether or not it has left its goal. So a move
// to a parking position that's still in the way never looks like progress.
fn least_moves(moves_home: Int, crossings: Int) -> Int {
  if crossings > 0 { 2 } else { moves_home }
}

fn hops_to(end: Layout, visited: [Layout], pieces: [Piece]) -> List<Hop> {
  var hops = List<Hop>(), arrived_by = end.arrived_by
  while arrived_by is some(branch) {
    earlier = visited[branch.layout]
    piece = pieces[branch.piece]
    origin = earlier.spots[branch.piece]
    (from, to) = (piece.spots[origin], piece.spots[branch.spot])
    first_stop = if branch.spot == piece.goal { piece.first_stops[origin] } else { to }
    stop = first_stop else panic("the search made this move")
    if stop.position != to.position { hops.push(piece.hop(stop, to)) }
    hops.push(piece.hop(from, stop))
    arrived_by = earlier.arrived_by
  }

  hops.reversed()
}
