// What every change to the stages and runs has to satisfy, whichever route makes it. `State.rules`
// applies these, so that a fault in the sequencer saves nothing and sends no move.
import ./clearance { Stages }
import ./geometry { Design, Stretch }
import ./run { Run }
import ./stage { Stage }

fn path_of(stage: Stage?) -> Stretch? {
  if stage?.whereabouts is some(:underway(move)) { move.path } else { none }
}

// The path of the move that a change has issued to a stage, if there is one.
pub fn new_path(was: Stage?, now: Stage?) -> Stretch? {
  if path_of(was) == path_of(now) { none } else { path_of(now) }
}

pub fn new_moves_are_clear(before: Stages, after: Stages) -> Bool {
  after.all_changes(before, (name, was, now) => {
    stage = now else return true
    path = new_path(was, now) else return true
    clearance.obstructions(after, name, stage.design, path).is_empty()
  })
}

pub fn new_moves_are_alone(before: Stages, after: Stages, time: Moment) -> Bool {
  after.all_changes(before, (name, was, now) => {
    new_path(was, now) is none or moves_alone(after, name, time)
  })
}

pub spec fn is_heard_moving(stages: Stages, name: Str, time: Moment) -> Bool {
  stages.row(name) is some(stage)
    and stage.whereabouts is :underway(_)
    and not stage.is_silent(time)
}

pub spec fn is_alone(stages: Stages, name: Str, time: Moment) -> Bool {
  every other: Text { other == name or not is_heard_moving(stages, other, time) }
}

fn moves_alone(stages: Stages, name: Str, time: Moment) -> Bool {
  claim result == is_alone(stages, name, time)

  prove every (other_name, other) in stages.entries() {
    is_heard_moving(stages, other_name, time)
      == not (path_of(other) is none or other.is_silent(time))
  }

  stages.all().to_list().all(((other_name, other)) => {
    other_name == name or path_of(other) is none or other.is_silent(time)
  })
}

// Only a report from its controller can end a move, and its stage can't be changed meanwhile.
pub fn keeps_its_path(was: Stage?, now: Stage?, is_by_controller: Bool) -> Bool {
  path_of(was) is none
    or (was?.design == now?.design and (is_by_controller or path_of(was) == path_of(now)))
}

// A stage that's moving by itself, or is outside its limits, stops the others only for as long as
// it's on record. Its loss has to stay the same too, since one that hasn't reported can be removed.
pub fn stays_lost(was: Stage?, now: Stage?, is_by_controller: Bool) -> Bool {
  was?.whereabouts is not some(:lost(:runaway | :out_of_limits))
    or (now is not none and (is_by_controller or was?.whereabouts == now?.whereabouts))
}

// Forgetting a resting stage's position would hide its drift. So that happens just when a
// description changes more than its parking, backlash, tolerance and travel, or when its position
// and its latest report no longer fit those.
pub fn keeps_its_position(was: Stage?, now: Stage?) -> Bool {
  (some(earlier), some(later)) = (was, now) else return true
  :resting(position) = earlier.whereabouts else return true
  Design { travel, tolerance, .. } = later.design
  is_kept = has_same_geometry(earlier.design, later.design)
    and travel.has(position)
    and travel.has(position + earlier.jitter)
    and earlier.jitter.abs() <= tolerance
  later.whereabouts == if is_kept { :resting(position) } else { :lost(:not_reported) }
}

// Apart from runs, a `return_to` is lost just when a description makes it another place, or puts it
// outside the travel.
pub fn keeps_its_return(was: Stage?, now: Stage?) -> Bool {
  (some(earlier), some(later)) = (was, now) else return true
  return_to = earlier.return_to else return true
  is_kept = has_same_geometry(earlier.design, later.design) and later.design.travel.has(return_to)
  later.return_to == if is_kept { some(return_to) } else { none }
}

pub spec fn differs_only_in_return(was: Stage?, now: Stage?) -> Bool {
  (some(earlier), some(later)) = (was, now) else return was is none and now is none

  // A new field won't compile until it's listed here.
  Stage { design, whereabouts, sequence, heard_at, last_drift, jitter, return_to: _ } = later
  identical(design, earlier.design)
    and identical(whereabouts, earlier.whereabouts)
    and sequence == earlier.sequence
    and heard_at == earlier.heard_at
    and last_drift == earlier.last_drift
    and jitter == earlier.jitter
}

fn has_same_geometry(earlier: Design, later: Design) -> Bool {
  Design { travel, parking, tolerance, backlash, .. } = later
  later == Design { ..earlier, travel, parking, tolerance, backlash }
}

pub fn keeps_last_poll(was: Stage?, now: Stage?) -> Bool {
  now is none
    or (was?.heard_at == now?.heard_at
      and was?.last_drift == now?.last_drift
      and (was is none or was?.jitter == now?.jitter))
}

pub fn has_new_drift(before: Stages, after: Stages) -> Bool {
  not after.all_changes(before, (_, was, now) => now is none or was?.last_drift == now?.last_drift)
}

// Whether each stage's last move in the run takes its motor in the direction of its backlash, if it
// has any, even if it's off by its tolerance at both ends.
pub fn takes_up_backlash(stages: Stages, run: Run) -> Bool {
  last_moves = Map.of(run.moves, move => (move.stage, move.to - move.from))
  last_moves.all((name, steps) => {
    design = stages.get(name)?.design else return true
    design.backlash == 0 or steps * design.backlash.sign() > 2 * design.tolerance
  })
}

pub fn is_at_targets(stages: Stages, run: Run) -> Bool {
  run.targets.all((name, target) => stages.get(name)?.whereabouts == some(:resting(target)))
}
