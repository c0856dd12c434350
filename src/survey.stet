// Turns the stages and an arrangement into a problem for the planner.
import ./arrangement { Arrangement }
import ./planner
import ./run { Blockage }
import ./search { Hop, Piece }
import ./state { State }

// All that a plan depends on. While this stays the same, so does the plan.
pub type Survey = ready(List<Piece>) | blocked(Blockage)

pub fn of(state: State, arrangement: Arrangement) -> Survey {
  var pieces = List<Piece>(), lost = List<Text>(), moving = List<Text>()
  for (name, stage) in state.stages.all().to_list() {
    match stage.whereabouts {
      :lost(_) => lost.push(name)
      :underway(_) => moving.push(name)
      :resting(position) => {
        goal = arrangement.positions.get(name) else position
        pieces.push(Piece.movable(name, stage.design, position, goal))
      }
    }
  }

  if not lost.is_empty() {
    return :blocked(Blockage { reason: :position_unknown, stages: lost })
  }

  if not moving.is_empty() {
    return :blocked(Blockage { reason: :still_moving, stages: moving })
  }

  :ready(pieces)
}

pub type Plan = moves(List<Hop>) | blocked(Blockage)

pub fn Survey.plan(self) -> Plan {
  match self {
    :ready(pieces) => :moves(planner.plan(pieces) catch blockage { return :blocked(blockage) })
    :blocked(blockage) => :blocked(blockage)
  }
}
