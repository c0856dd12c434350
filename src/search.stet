// Searches for an order of moves that brings a group of stages to their goals. piece.stet says
// where each may stop, and which moves it can make.
import ./geometry { Space }
import ./piece { Hop, Piece, StopIndex, start_index }

// `impossible` means that every order was ruled out.
pub type Outcome = found(List<Hop>) | impossible | too_hard

// The stop that each piece is at, and the move that led there from an earlier layout.
data Layout { at: List<StopIndex>, arrived_by: Branch? }

// A move from a layout that has been visited. The search visits the lowest `rank` next.
data Branch { layout: Size, piece: Size, to: StopIndex, moves: Int, rank: (Int, Int) }

// `shortest` is A*, which finds the fewest moves but tries every combination of choices that don't
// matter. `quickest` heads for the goal, and avoids those by preferring a move that it hasn't yet
// tried at that distance from it. Both find a plan in the end, if there is one.
pub type Strategy = shortest | quickest

// `work_left` is counted in tests of one box against another, so that the outcome doesn't depend on
// the machine.
pub fn find(pieces: [Piece], strategy: Strategy, edit work_left: Int) -> Outcome {
  var visited = List<Layout>(), seen = Set<List<StopIndex>>(), branches = Heap<Branch>()
  var tried = Set<(Size, StopIndex, Int)>()
  var layout = Layout { at: List.filled(pieces.size, start_index), arrived_by: none }
  loop {
    if not seen.has(layout.at) {
      if every i, piece in pieces { layout.at[i] == piece.goal } {
        return :found(hops_to(layout, visited, pieces))
      }

      if work_left <= 0 { return :too_hard }
      moves = (layout.arrived_by?.moves else 0) + 1
      for_each_clear_move(pieces, layout.at, (piece, to, moves_left) => {
        rank = match strategy {
          :shortest => (moves + moves_left, moves_left)
          :quickest => (if tried.add((piece, to, moves_left)) { 0 } else { 1 }, moves_left)
        }

        branches.push(Branch { layout: visited.size, piece, to, moves, rank }, is_better)
      })

      work_left -= pieces.sum(piece => piece.stops.size) * (pieces.size + branch_overhead)
      seen.add(layout.at)
      visited.push(layout)
    }

    branch = branches.pop(is_better) else return :impossible
    layout = Layout { at: visited[branch.layout].at, arrived_by: branch }
    layout.at[branch.piece] = branch.to
  }
}

// What it costs to queue a branch, in the units of `work_left`.
const branch_overhead = 100

fn is_better(a: Branch, b: Branch) -> Bool { a.rank < b.rank }

// Calls `visit` with each piece that's involved and each stop that it can reach in one move, and a
// number of moves that would still be needed after that.
fn for_each_clear_move(pieces: [Piece], at: [StopIndex], visit: fn(Size, StopIndex, Int)) {
  spaces = List.filled_by(pieces.size, i => pieces[i].stops[at[i]].spot.space)
  goals = pieces.map(piece => piece.goal_space())
  moves_home = List.filled_by(pieces.size, i => pieces[i].moves_home(at[i]))
  ways_home = List.filled_by(pieces.size, i => pieces[i].stops[at[i]].way_home)
  crossings = List.filled_by(pieces.size, i => count_crossings(ways_home, i, spaces[i], goals[i]))
  is_involved = involved(pieces, at, spaces)

  for mover, piece in pieces {
    if not is_involved[mover] { continue }
    for to, stop in piece.stops {
      if to == at[mover] { continue }
      sweep = piece.route(at[mover], to)?.sweep() else continue
      if obstacle(spaces, mover, sweep) is not none { continue }

      new_way = stop.way_home
      new_crossings = count_crossings(ways_home, mover, stop.spot.space, goals[mover])
      var moves_left = least_moves(piece.moves_home(to), new_crossings)
      for other, space in spaces {
        if other == mover { continue }
        goal = goals[other]
        change = crossing(new_way, space, goal) - crossing(ways_home[mover], space, goal)
        moves_left += least_moves(moves_home[other], crossings[other] + change)
      }

      visit(mover, StopIndex(to), moves_left)
    }
  }
}

// Marks one piece that has to move, and those that its moves depend on, and so on. The rest can
// neither open nor obstruct a marked piece's move. So any plan can be reordered to begin with a
// marked piece, and the search needn't try every order of moves that are unrelated.
fn involved(pieces: [Piece], at: [StopIndex], spaces: [Space]) -> List<Bool> {
  var is_marked = List.filled(pieces.size, false), waiting = List<Int>()

  // A piece that's only parked comes last, since bringing it back early would undo its move.
  away = List.filled_by(pieces.size, i => i).filter(i => at[i] != pieces[i].goal)
  if away.min_by(i => pieces[i].ends_where_it_starts()) is some(first) { waiting.push(first) }

  while waiting.pop() is some(mover) {
    if replace(edit is_marked[mover], true) { continue }
    for to in 0..pieces[mover].stops.size {
      if to == at[mover] { continue }
      sweep = pieces[mover].route(at[mover], to)?.sweep() else continue
      if obstacle(spaces, mover, sweep) is some(other) {
        waiting.push(other)
      } else {
        for other, piece in pieces {
          if not is_marked[other] and piece.reach.meets(sweep) { waiting.push(other) }
        }
      }
    }
  }

  is_marked
}

// The first other piece that's in the way of a move.
fn obstacle(spaces: [Space], mover: Int, sweep: Space) -> Int? {
  for other, space in spaces {
    if other != mover and space.meets(sweep) { return other }
  }

  none
}

// 1 if a piece is in another's way both where it is and at its goal, and otherwise 0.
fn crossing(way: Space?, space: Space, goal: Space) -> Int {
  if way is some(sweep) and sweep.meets(space) and sweep.meets(goal) { 1 } else { 0 }
}

// How many other pieces can't get home until this one is parked somewhere else.
fn count_crossings(ways_home: [Space?], piece: Int, space: Space, goal: Space) -> Int {
  ways_home.sum(way => crossing(way, space, goal)) - crossing(ways_home[piece], space, goal)
}

// A piece that has yet to be parked needs two moves, whether or not it has left its goal. So a move
// to a parking position that's still in the way never looks like progress.
fn least_moves(moves_home: Int, crossings: Int) -> Int {
  if crossings > 0 { 2 } else { moves_home }
}

fn hops_to(end: Layout, visited: [Layout], pieces: [Piece]) -> List<Hop> {
  // A layout only knows the move that led to it, so these are found last first.
  var taken = List<Branch>(), arrived_by = end.arrived_by
  while arrived_by is some(branch) {
    taken.push(branch)
    arrived_by = visited[branch.layout].arrived_by
  }

  var hops = List<Hop>()
  for branch in reverse taken {
    piece = pieces[branch.piece]
    from = visited[branch.layout].at[branch.piece]
    route = piece.route(from, branch.to) else panic("the search made this move")
    route.add_hops(piece.name, edit hops)
  }

  hops
}
