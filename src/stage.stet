// What the service knows about one stage, and how its controller's reports change that.
import json { Json }
import ./geometry { Design, Position, Stretch }
import ./returns

// The name of a stage, an arrangement or a scientist.
pub type Name = Text where is_name(it), "must be 1 to 64 lower-case letters, digits, - or _"

fn is_name(text: Str) -> Bool {
  1 <= text.size <= 64 and text.bytes.all(c => c is 'a'..='z' | '0'..='9' | '-' | '_')
}

// A lost stage could be anywhere.
pub type Whereabouts = lost(Loss) | resting(Position) | underway(Move)
pub type Loss = not_reported | out_of_limits | runaway

// A move that has been issued and hasn't finished.
pub data Move {
  path: Stretch,
  position: Position,      // what the last report counted as
  was_away: Bool = false,  // whether any before it was away from the start
  issued_at: Moment,
  reached_at: Moment? = none,  // when `position` was first reported
} where path.has(position)

pub fn Move.has_left(self) -> Bool { @was_away or @position != @path.from }

// When the stage last made progress. A move that an earlier release saved has no `reached_at`, so
// once it's away from its start it counts from the stage's last poll.
pub fn Move.stuck_since(self, last_poll: Moment?) -> Moment {
  if @position != @path.from and (@reached_at else last_poll) is some(reached) {
    reached
  } else {
    @issued_at
  }
}

// `reported` is whatever the controller sent, so it may be outside the limits.
pub data Drift is Json { expected: Position, reported: Int, moving: Bool, at: Moment }

pub data Stage {
  design: Design,
  whereabouts: Whereabouts = :lost(:not_reported),
  sequence: Int = 0,  // of the latest report
  heard_at: Moment? = none,
  last_drift: Drift? = none,
  jitter: Jitter = 0,
  return_to: Position? = none,  // where it was before a run moved it aside (returns.stet)
}
  where is_within_limits(design, whereabouts)
    and allows_jitter(design, whereabouts, jitter)
    and can_return(design, return_to)

// The latest report less the stage's position. It means nothing while the stage is lost.
pub type Jitter = Int where -1_000_000 <= it <= 1_000_000

fn is_within_limits(design: Design, whereabouts: Whereabouts) -> Bool {
  match whereabouts {
    :lost(_) => true
    :resting(position) => design.travel.has(position)
    :underway(move) => design.travel.has(move.path.from) and design.travel.has(move.path.to)
  }
}

// Whether the latest report is within the limits, and within tolerance of the position.
fn allows_jitter(design: Design, whereabouts: Whereabouts, jitter: Jitter) -> Bool {
  position = whereabouts.position() else return true
  design.travel.has(position + jitter) and jitter.abs() <= design.tolerance
}

fn can_return(design: Design, return_to: Position?) -> Bool {
  design.travel.has(return_to else return true)
}

fn Whereabouts.position(self) -> Position? {
  match self {
    :lost(_) => none
    :resting(position) => position
    :underway(move) => move.position
  }
}

pub fn Stage.position(self) -> Position? { @whereabouts.position() }

// The number in the latest report, unless the stage is lost.
pub fn Stage.reported(self) -> Int? {
  // **Within tolerance.** This holds of every stage, whatever has been done to it.
  claim if @position() is some(position) {
    result is some(sent)
      and @design.travel.min <= sent <= @design.travel.max
      and position - @design.tolerance <= sent <= position + @design.tolerance
  } else {
    result is none
  }

  (try @position()) + @jitter
}

// Where the stage may be, or none if that's anywhere. Its progress doesn't shorten a move's path.
pub fn Stage.occupied(self) -> Stretch? {
  match @whereabouts {
    :lost(_) => none
    :resting(position) => Stretch.at(position)
    :underway(move) => move.path
  }
}

// The stage has to report again if its steps get a new meaning, or what's known of it doesn't fit
// its new travel and tolerance.
pub fn Stage.described_as(self, design: Design) -> Stage {
  require @whereabouts is not :underway(_)

  fits = is_within_limits(design, @whereabouts) and allows_jitter(design, @whereabouts, @jitter)
  whereabouts: Whereabouts = match @whereabouts {
    :resting(_) if not (design.has_geometry_of(@design) and fits) => :lost(:not_reported)
    else => @whereabouts
  }

  Stage { ..self, design, whereabouts, return_to: returns.after_description(self, design) }
}

pub fn Stage.may_be_moving(self) -> Bool {
  @whereabouts is :underway(_) | :lost(:runaway | :out_of_limits)
}

// ## Reports

pub type Sequence = Int where it >= 1

// `position` is any whole number, since one outside the limits has to stop the other stages, which
// a refusal wouldn't do.
pub data Report is Json { sequence: Sequence, position: Int, moving: Bool }

// A report as it's judged: the number that was sent, and the position that this counts as once
// jitter is allowed for.
pub data Reading { sent: Int, counts_as: Int, moving: Bool }

// A controller has this long to poll again, and to make each step of a move that it's sent.
pub const patience = 10s

pub fn Stage.is_silent(self, now: Moment) -> Bool {
  // The rule that stages move one at a time lets off whichever stages this calls silent.
  claim result == not (@heard_at is some(heard) and now - heard < 10s)

  now - (@heard_at else return true) >= patience
}

pub type News = nothing | arrived | drifted(Drift)

// Takes in a report. `has_turn` says that a run is waiting for this stage's move.
pub fn Stage.hear(edit self, report: Report, has_turn: Bool, now: Moment) -> News {
  spec reading = (old self).as_counted(report)

  // **No early release.** A stage that's still moving keeps its whole path, or else is lost.
  claim if report.moving and old @whereabouts is :underway(move) {
    @whereabouts is :lost(_) or (@whereabouts is :underway(kept) and kept.path == move.path)
  }

  // A stage is only taken to be at rest if it says so, and where its report counts as.
  claim if @whereabouts is :resting(position) {
    not report.moving and position == reading.counts_as
  }

  // **No hidden drift,** and none that's made up.
  claim if old @whereabouts is :resting(position) {
    (result is :drifted(_)) == (report.moving or reading.counts_as != position)
  }

  claim if old @whereabouts is :underway(move) {
    (result is :drifted(_))
      == (move.goes_astray(reading) or (has_turn and move.falters(reading, old @heard_at, now)))
  }

  // A stage has left its start just when one of its reports has put it anywhere else.
  claim if old @whereabouts is :underway(move) and @whereabouts is :underway(kept) {
    kept.has_left()
      == (move.was_away or move.position != move.path.from or reading.counts_as != move.path.from)
  }

  // Whatever is reported, the stage passes the tests of its limits and tolerance in `Stage`'s
  // `where`.
  claim never panics

  claim if result is :drifted(drift) { @last_drift == drift and drift.reported == report.position }
  claim if result is :arrived {
    old @whereabouts is :underway(move) and @whereabouts == :resting(move.path.to)
  }

  @sequence = report.sequence
  @take_in(@reading_of(report), has_turn, now)
}

fn Stage.take_in(edit self, reading: Reading, has_turn: Bool, now: Moment) -> News {
  news = @news_in(reading, has_turn, now)
  if news is :drifted(drift) { @last_drift = drift }

  // A stage that's still trying to move keeps its path even if it has drifted, as when it's stuck.
  is_trying = reading.moving or (has_turn and news is :nothing)
  position = reading.counts_as
  @whereabouts = match @whereabouts {
    :underway(move) if is_trying and move.path.has(position) => {
      reached_at = if position == move.position { move.stuck_since(@heard_at) } else { now }
      :underway(Move { ..move, position, was_away: move.has_left(), reached_at })
    }
    else => whereabouts_in(@design, reading)
  }

  @jitter = reading.sent - position
  @heard_at = now
  news
}

// ## What a report counts as

fn Stage.reading_of(self, report: Report) -> Reading {
  Reading { sent: report.position, counts_as: @without_jitter(report), moving: report.moving }
}

// Jitter is measured from the position on record and not from the last report, so that slow creep
// adds up.
fn Stage.without_jitter(self, report: Report) -> Int {
  position = @position() else return report.position
  if not @design.travel.has(report.position) { return report.position }
  if @whereabouts is :underway(Move { path, .. })
      and @design.is_within_tolerance(report.position, path.to)
      and (not report.moving or path.ends_before(report.position)) {
    return path.to
  }

  if @design.is_within_tolerance(report.position, position) { position } else { report.position }
}

// The same reading, for the claims. It shares no test with `without_jitter`.
pub spec fn Stage.as_counted(self, report: Report) -> Reading {
  (sent, tolerance) = (report.position, @design.tolerance)
  counts_as = match @whereabouts {
    _ if sent < @design.travel.min or sent > @design.travel.max => sent
    :underway(Move { path, .. })
      if (sent - path.to).abs() <= tolerance
        and (not report.moving or is_past_the_end(sent, path)) => path.to
    :underway(move) if (sent - move.position).abs() <= tolerance => move.position
    :resting(at) if (sent - at).abs() <= tolerance => at
    else => sent
  }

  Reading { sent, counts_as, moving: report.moving }
}

spec fn is_past_the_end(steps: Int, path: Stretch) -> Bool {
  min(path.from, steps) < path.to < max(path.from, steps)
}

// ## Judging a reading

// Whether the stage is anywhere but between its last report and the move's end. Then it has either
// left its path or gone backward.
pub spec fn Move.goes_astray(self, reading: Reading) -> Bool {
  not (min(@position, @path.to) <= reading.counts_as <= max(@position, @path.to))
}

// Whether the stage has stopped short, or has been at one position for 10 s without arriving.
pub spec fn Move.falters(self, reading: Reading, last_poll: Moment?, now: Moment) -> Bool {
  is_unmoved = not @has_left() and reading.counts_as == @path.from
  has_arrived = reading.counts_as == @path.to and not reading.moving
  has_stalled = reading.counts_as == @position and now - @stuck_since(last_poll) >= 10s
  not has_arrived and (has_stalled or not (reading.moving or is_unmoved))
}

fn Move.is_going_well(self, reading: Reading, last_poll: Moment?, now: Moment) -> Bool {
  if reading.counts_as == @position and now - @stuck_since(last_poll) >= patience { return false }

  // The reply that held the move may have been lost, or the motor may be slow to start.
  reading.moving or (not @has_left() and reading.counts_as == @path.from)
}

fn Stage.news_in(self, reading: Reading, has_turn: Bool, now: Moment) -> News {
  expected = match @whereabouts {
    :lost(_) => return :nothing
    :resting(position) => {
      if reading.counts_as == position and not reading.moving { return :nothing }
      position
    }
    :underway(move) => {
      if reading.counts_as == move.path.to and not reading.moving { return :arrived }

      // Without its turn it's told to hold, so it may stop anywhere on the rest of its path.
      is_excused = not has_turn or move.is_going_well(reading, @heard_at, now)
      rest_of_path = Stretch { from: move.position, to: move.path.to }
      if rest_of_path.has(reading.counts_as) and is_excused { return :nothing }
      move.path.to
    }
  }

  :drifted(Drift { expected, reported: reading.sent, moving: reading.moving, at: now })
}

// Where the reading puts a stage that isn't following a move.
fn whereabouts_in(design: Design, reading: Reading) -> Whereabouts {
  if not design.travel.has(reading.counts_as) {
    :lost(:out_of_limits)
  } else if reading.moving {
    :lost(:runaway)
  } else {
    :resting(reading.counts_as)
  }
}
