// The life of a stage's `return_to`: where it was before a run moved it aside. It's kept on the
// stage, and not just in that run, so that a later run can bring it back if that one ends early.
import ./arrangement { Arrangement }
import ./clearance { Stages }
import ./geometry { Design, Position }
import ./piece { Hop }
import ./stage { Stage }

// ## Set

// A run with this plan is starting. Each stage that it moves aside gets a `return_to`, unless it
// already has one. Each that its arrangement lists now belongs there instead.
pub fn on_start(edit stages: Stages, arrangement: Arrangement, hops: [Hop]) {
  moved = Set.of(hops.map(hop => hop.stage))
  set_each(edit stages, (name, stage) => {
    if arrangement.positions.has(name) {
      none
    } else if moved.has(name) {
      stage.return_to else stage.position()
    } else {
      stage.return_to
    }
  })
}

// ## Used

// Where a run has to leave a stage, or none if that's just wherever it is at the start.
pub fn target_of(name: Str, stage: Stage, arrangement: Arrangement) -> Position? {
  arrangement.positions.get(name) else stage.return_to
}

pub fn targets(stages: Stages, arrangement: Arrangement) -> Map<Text, Position> {
  var found = Map<Text, Position>()
  for (name, stage) in stages.all().to_list() {
    found[name] = target_of(name, stage, arrangement) else continue
  }

  found
}

// ## Cleared

// A run has completed, so every stage is back.
pub fn on_completion(edit stages: Stages) { set_each(edit stages, (_, _) => none) }

// A new description keeps a `return_to` just while it's the same place, and within reach.
pub fn after_description(stage: Stage, design: Design) -> Position? {
  return_to = try stage.return_to
  is_kept = design.has_geometry_of(stage.design) and design.travel.has(return_to)
  if is_kept { return_to } else { none }
}

fn set_each(edit stages: Stages, return_of: fn(Str, Stage) -> Position?) {
  claim every name: Text {
    differs_only_in_return((old stages).row(name), stages.row(name))
  }

  for name in stages.all().keys() {
    stage = stages.get(name) else panic("its name has just been listed")
    return_to = return_of(name, stage)
    if stage.return_to != return_to { stages.put(name, Stage { ..stage, return_to }) }
  }
}

pub spec fn differs_only_in_return(was: Stage?, becomes: Stage?) -> Bool {
  (some(earlier), some(later)) = (was, becomes) else return was is none and becomes is none

  // A new field won't compile until it's listed here.
  Stage { design, whereabouts, sequence, heard_at, last_drift, jitter, return_to: _ } = later
  identical(design, earlier.design)
    and identical(whereabouts, earlier.whereabouts)
    and sequence == earlier.sequence
    and heard_at == earlier.heard_at
    and last_drift == earlier.last_drift
    and jitter == earlier.jitter
}
