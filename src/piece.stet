// A stage as the search sees it: the places where it may stop, and the moves between them. A turn
// for backlash isn't one of those places, but part of a move to the goal.
import ./geometry { Design, Position, Space, Stretch }

// A position, and the space that the stage takes up there.
pub data Spot { position: Position, space: Space }

fn Spot.of(design: Design, position: Position) -> Spot {
  Spot { position, space: design.sweep(Stretch.at(position)) }
}

// A piece's start, its goal or one of its parking positions.
pub data Stop {
  spot: Spot,
  approach: Approach,  // how one move takes it from here to the goal
  way_home: Space?,    // the least that it has to sweep to get there, or none at the goal
}

pub type Approach = straight | by_turn(Spot) | no_room

// An index into a piece's `stops`.
pub type StopIndex = u8

pub const start_index: StopIndex = 0

pub data Piece {
  name: Text,
  stops: List<Stop>,
  goal: StopIndex,
  reach: Space,  // all that it could ever take up
} where goal < stops.size

pub fn Piece.movable(name: Str, design: Design, start: Position, goal: Position) -> Piece {
  var positions: List<Position> = [start]
  positions.push_unique(goal)
  for parking in design.parking { positions.push_unique(parking) }
  stops = positions.map(position => Stop {
    spot: Spot.of(design, position),
    approach: approach_from(design, position, goal),
    way_home: way_home(design, positions, position, goal),
  })

  var reach = stops[start_index].spot.space
  for stop in stops {
    reach = reach.joined(stop.spot.space)
    if stop.approach is :by_turn(turn) { reach = reach.joined(turn.space) }
  }

  Piece { name, stops, goal: if goal == start { start_index } else { start_index + 1 }, reach }
}

fn approach_from(design: Design, from: Position, goal: Position) -> Approach {
  first_stop = design.first_stop(from, goal) else return :no_room
  if first_stop == goal { :straight } else { :by_turn(Spot.of(design, first_stop)) }
}

// If a stage can't go straight to its goal, it has to go at least as far as the nearest position
// from which it can. That may be its turn, or any of its stops.
fn way_home(design: Design, positions: [Position], from: Position, goal: Position) -> Space? {
  if from == goal { return none }
  first_stop = design.first_stop(from, goal)
  straight = design.sweep(Stretch { from, to: goal })
  if first_stop == goal { return straight }

  var finishes_from = positions.filter(at => at != goal and design.first_stop(at, goal) == goal)
  if first_stop is some(turn) { finishes_from.push(turn) }
  nearest = finishes_from.min_by(at => (at - goal).abs()) else goal
  straight.joined(design.sweep(Stretch.at(nearest)))
}

// A stage that can't be moved, and may be anywhere along the stretch.
pub fn Piece.fixed(name: Str, design: Design, stretch: Stretch) -> Piece {
  spot = Spot { position: stretch.from, space: design.sweep(stretch) }
  stop = Stop { spot, approach: :straight, way_home: none }
  Piece { name, stops: [stop], goal: start_index, reach: spot.space }
}

pub fn Piece.start_space(self) -> Space { @stops[start_index].spot.space }
pub fn Piece.goal_space(self) -> Space { @stops[@goal].spot.space }

// Such a piece only moves to get out of another's way.
pub fn Piece.ends_where_it_starts(self) -> Bool { @goal == start_index }

// With no room to turn, a piece has to stop somewhere else first.
pub fn Piece.moves_home(self, from: Int) -> Int {
  if from == @goal { 0 } else if @stops[from].approach is :no_room { 2 } else { 1 }
}

// ## Moves

// What the search counts as one move.
pub data Route { from: Spot, turn: Spot?, to: Spot }

// The move from one stop to another, or none if the piece can't make it.
pub fn Piece.route(self, from: Int, to: Int) -> Route? {
  straight = Route { from: @stops[from].spot, turn: none, to: @stops[to].spot }
  if to != @goal { return straight }
  match @stops[from].approach {
    :straight => straight
    :by_turn(turn) => Route { ..straight, turn }
    :no_room => none
  }
}

// All that the move takes up. With a turn, any of its three spots may be between the other two.
pub fn Route.sweep(self) -> Space {
  ends = @from.space.joined(@to.space)
  if @turn is some(turn) { ends.joined(turn.space) } else { ends }
}

// What a controller is sent as one move.
pub data Hop { stage: Text, path: Stretch, sweep: Space }

pub fn Route.add_hops(self, stage: Str, edit hops: List<Hop>) {
  if @turn is some(turn) { hops.push(hop(stage, @from, turn)) }
  hops.push(hop(stage, @turn else @from, @to))
}

fn hop(stage: Str, from: Spot, to: Spot) -> Hop {
  path = Stretch { from: from.position, to: to.position }
  Hop { stage, path, sweep: from.space.joined(to.space) }
}
