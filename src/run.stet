// One attempt to bring the stages to an arrangement.
import json { Json }
import ./geometry { Position }
import ./piece { Hop }
import ./stage { Drift }

pub data Blockage { reason: BlockReason, stages: List<Text> }

pub type BlockReason =
  | no_way_through    // No order of moves gets these stages past each other.
  | search_limit      // There may be one, but the planner gave up.
  | position_unknown  // These stages are lost.
  | silent            // These have to move or give way, but their controllers aren't polling.
  | still_moving      // These haven't yet stopped since the last run.
  | not_cleared       // The plan was at fault, and its next move would have touched these.

pub data PlannedMove is Json { stage: Text, from: Position, to: Position }
pub data DriftedStage { stage: Text, drift: Drift }
pub type Status = running | complete | canceled | blocked(Blockage) | drifted(DriftedStage)

// `targets` is the arrangement as it was at the start, along with each other stage's
// `return_to`, whether this run parks it or an earlier one did.
pub data Run {
  arrangement: Text,
  started_by: Text,
  started_at: Moment,
  targets: Map<Text, Position>,
  moves: List<PlannedMove> = [],
  moves_done: Size = 0,
  status: Status = :running,
  ended_at: Moment? = none,
} where moves_done <= moves.size

pub fn Run.follow(edit self, hops: [Hop], now: Moment) {
  @moves = hops.map(hop => PlannedMove { stage: hop.stage, from: hop.path.from, to: hop.path.to })
  if hops.is_empty() { @end(:complete, now) }
}

pub fn Run.next_move(self) -> PlannedMove {
  require @moves_done < @moves.size

  @moves[@moves_done]
}

pub fn Run.finish_move(edit self, now: Moment) {
  @moves_done += 1
  if @moves_done == @moves.size { @end(:complete, now) }
}

pub fn Run.end(edit self, take status: Status, now: Moment) {
  @status = status
  @ended_at = now
}
