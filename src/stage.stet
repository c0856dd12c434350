// What the service knows about one stage, and how its controller's reports change that.
import json { Json }
import ./geometry { Design, Position }

// The name of a stage, an arrangement or a scientist.
pub type Name = Text where is_name(it), "must be 1 to 64 lower-case letters, digits, - or _"

fn is_name(text: Str) -> Bool {
  1 <= text.size <= 64 and text.bytes.all(c => c is 'a'..='z' | '0'..='9' | '-' | '_')
}

// A lost stage could be anywhere.
pub type Whereabouts = lost(Loss) | resting(Position)
pub type Loss = not_reported | out_of_limits | runaway

// `reported` is whatever the controller sent, so it may be outside the limits.
pub data Drift is Json { expected: Position, reported: Int, moving: Bool, at: Moment }

pub data Stage {
  design: Design,
  whereabouts: Whereabouts = :lost(:not_reported),
  sequence: Int = 0,  // of the latest report
  heard_at: Moment? = none,
  last_drift: Drift? = none,
} where is_within_limits(design, whereabouts)

fn is_within_limits(design: Design, whereabouts: Whereabouts) -> Bool {
  match whereabouts {
    :lost(_) => true
    :resting(position) => design.travel.has(position)
  }
}

pub fn Stage.position(self) -> Position? {
  match @whereabouts {
    :lost(_) => none
    :resting(position) => position
  }
}

// A new description may give the steps a new meaning, so the stage has to report again.
pub fn Stage.described_as(self, design: Design) -> Stage {
  if design == @design { return self }
  whereabouts: Whereabouts = if @whereabouts is :lost(_) {
    @whereabouts
  } else {
    :lost(:not_reported)
  }

  Stage { ..self, design, whereabouts }
}

pub fn Stage.may_be_moving(self) -> Bool { @whereabouts is :lost(:runaway | :out_of_limits) }

// ## Reports

pub type Sequence = Int where it >= 1

// `position` is any whole number, since one outside the limits has to stop the other stages, which
// a refusal wouldn't do.
pub data Report is Json { sequence: Sequence, position: Int, moving: Bool }

// Takes in a report, and returns the drift that it shows.
pub fn Stage.hear(edit self, report: Report, now: Moment) -> Drift? {
  drift = @drift_in(report, now)
  @whereabouts = whereabouts_in(@design, report)
  @sequence = report.sequence
  @heard_at = now
  if drift is not none { @last_drift = drift }
  drift
}

fn Stage.drift_in(self, report: Report, now: Moment) -> Drift? {
  expected = match @whereabouts {
    :lost(_) => return none
    :resting(position) => {
      if report.position == position and not report.moving { return none }
      position
    }
  }

  Drift { expected, reported: report.position, moving: report.moving, at: now }
}

// Where the report puts a stage that isn't following a move.
fn whereabouts_in(design: Design, report: Report) -> Whereabouts {
  if not design.travel.has(report.position) {
    :lost(:out_of_limits)
  } else if report.moving {
    :lost(:runaway)
  } else {
    :resting(report.position)
  }
}
