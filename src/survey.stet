// Turns the stages and an arrangement into a problem for the planner.
import ./arrangement { Arrangement }
import ./geometry { Position }
import ./piece { Hop, Piece }
import ./planner
import ./returns
import ./run { Blockage, BlockReason }
import ./stage { Stage }
import ./state { State }

// All that a plan depends on. While this stays the same, so does the plan.
// `awaited` names the silent stages that might be got out of the way if they polled.
pub type Survey = ready(pieces: List<Piece>, awaited: List<Text>) | blocked(Blockage)

pub fn of(state: State, arrangement: Arrangement, now: Moment) -> Survey {
  var pieces = List<Piece>(), awaited = List<Text>(), hindrances = List<(BlockReason, Text)>()
  for (name, stage) in state.stages.all().to_list() {
    if stage.is_silent(now) and could_give_way(stage) { awaited.push(name) }
    match role_of(name, stage, returns.target_of(name, stage, arrangement), now) {
      :piece(piece) => pieces.push(piece)
      :hindrance(reason) => hindrances.push((reason, name))
    }
  }

  (reason, _) = hindrances.first() else return :ready(pieces, awaited)
  stages = hindrances.filter(hindrance => hindrance.0 == reason).map(hindrance => hindrance.1)
  :blocked(Blockage { reason, stages })
}

// A hindrance blocks the run, wherever the other stages are.
type Role = piece(Piece) | hindrance(BlockReason)

fn role_of(name: Str, stage: Stage, target: Position?, now: Moment) -> Role {
  stretch = stage.occupied() else return :hindrance(:position_unknown)
  if stage.is_silent(now) {
    has_to_move = target is some(position) and stage.whereabouts != :resting(position)
    if has_to_move { :hindrance(:silent) } else { :piece(Piece.fixed(name, stage.design, stretch)) }
  } else if stage.whereabouts is :resting(position) {
    :piece(Piece.movable(name, stage.design, position, target else position))
  } else {
    :hindrance(:still_moving)
  }
}

fn could_give_way(stage: Stage) -> Bool {
  match stage.whereabouts {
    :lost(_) => false
    :resting(position) => stage.design.parking.any(spot => spot != position)
    :underway(_) => true
  }
}

pub type Plan = moves(List<Hop>) | blocked(Blockage)

pub fn Survey.plan(self) -> Plan {
  match self {
    :ready(pieces, awaited) => {
      hops = planner.plan(pieces) catch found { return :blocked(blame_silence(found, awaited)) }
      :moves(hops)
    }
    :blocked(blockage) => :blocked(blockage)
  }
}

// The planner takes a silent stage for a fixed one, so a dead controller looks like a bad layout.
fn blame_silence(found: Blockage, awaited: [Text]) -> Blockage {
  stages = awaited.filter(name => found.stages.has(name))
  if found.reason is not :no_way_through or stages.is_empty() { return found }
  Blockage { reason: :silent, stages }
}
