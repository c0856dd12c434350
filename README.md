# Beamline Stage Move Sequencer

On a synchrotron beamline, detectors and sample holders ride on motors that are packed so closely
that moving them in the wrong order can drive one into another. This HTTP service works out a safe
order, and hands out the moves one at a time. Just before it sends each move, it checks that the
space which the move sweeps through is clear.

## How it works

A **stage** is one motorized part of the beamline. An engineer describes it as a box that slides
along one axis, between two travel limits. Its positions are whole motor steps. Each stage has a
controller, which **polls** the service with its position, and is told either to move or to hold.

An **arrangement** is a named set of positions for some of the stages, which an engineer saves.

A **run** is one attempt to bring the stages to an arrangement. A scientist starts it, and the
service plans its moves and gives each to its stage in turn. The run is `complete` once every stage
is in place. If the service finds no safe order, the run is `blocked`, and names the stages that are
in the way.

**Parking** is how the service clears a path. An engineer lists the positions at which a stage may
wait. If that stage is in another's way, the run sends it to one of them, and brings it back
afterward.

**Drift** is a stage doing something that it wasn't told to, such as shifting while it should be at
rest, or stopping short, going backward or stalling during a move. Drift stops the run.

A stage is **lost** if the service doesn't know where it is, because it hasn't reported yet, is
outside its limits or is moving by itself. Nothing is moved while any stage is lost. A stage is
**silent** if it hasn't polled for 10 s. If it was moving, it's taken to occupy its whole path.

## A first run

In this example a sample is in a detector's path, so the run parks the sample, moves the detector
and brings the sample back. You play the engineer, the scientist and both controllers. Run the three
blocks in one `bash` or `sh`, from the project's folder. They need curl 7.82 or later.

First, build the server and start it in the background, with an empty folder for its data.

```sh
stet build
erin=a-long-token-for-erin
ENGINEER_TOKENS=erin:$erin DATA=$(mktemp -d) tmp/main > tmp/server.log 2>&1 &
server=$!
curl -s --retry 10 --retry-connrefused -o /dev/null 127.0.0.1:8080/healthz
```

Next, as the engineer Erin, describe the two stages and save an arrangement called `far`. Then issue
a key to each controller, and one to the scientist Sam.

```sh
call() { curl -s -X "$2" "127.0.0.1:8080$3" -H "Authorization: Bearer $1" ${4:+--json "$4"}; echo; }
key() { call $erin POST "$1/key" | cut -d '"' -f 8; }

call $erin PUT /stages/detector '{"axis": "x", "mm_per_step": 0.01, "travel": {"min": 0, "max": 10000},
  "box": {"x": {"min": 0, "max": 10}, "y": {"min": 50, "max": 60}, "z": {"min": 0, "max": 10}}}'
call $erin PUT /stages/sample '{"axis": "y", "mm_per_step": 0.01, "travel": {"min": 0, "max": 10000},
  "box": {"x": {"min": 50, "max": 60}, "y": {"min": 0, "max": 10}, "z": {"min": 0, "max": 10}},
  "parking": [0]}'
call $erin PUT /arrangements/far '{"positions": {"detector": 10000}}'
detector=$(key /stages/detector) sample=$(key /stages/sample) sam=$(key /scientists/sam)
```

Finally, the controllers report where they are, Sam starts the run, and each controller reports that
it has arrived wherever it was sent. Paste this block all at once, since a stage that doesn't poll
for 10 s is silent. The comments show what each line prints.

```sh
poll() {
  sequence=$((sequence + 1))
  call $1 POST /stages/$2/poll "{\"sequence\": $sequence, \"position\": $3, \"moving\": false}"
}

poll $detector detector 0      # {"order":"hold","reason":"idle"}
poll $sample sample 5000       # {"order":"hold","reason":"idle"}
call $sam POST /runs '{"arrangement": "far"}'  # the run, with its three moves
poll $sample sample 5000       # {"order":"move","to":0}
poll $sample sample 0          # {"order":"hold","reason":"waiting"}
poll $detector detector 0      # {"order":"move","to":10000}
poll $detector detector 10000  # {"order":"hold","reason":"waiting"}
poll $sample sample 0          # {"order":"move","to":5000}
poll $sample sample 5000       # {"order":"hold","reason":"idle"}
call $sam GET /runs | grep -o '"status":"[a-z]*"'  # "status":"complete"
kill $server
```

## Settings

One server looks after one beamline. `ENGINEER_TOKENS` lists its engineers as `name:token` pairs,
separated by commas. The other settings are optional. The server listens on `HOST` and `PORT`, which
default to 127.0.0.1 and 8080, and keeps its data in the folder `DATA`, which defaults to data/. It
logs each write, including each poll.

## Routes

A caller sends their token or key as `Authorization: Bearer …`.

| Route | Who | What it does |
|-|-|-|
| `PUT`, `DELETE /stages/:name` | engineer | Describes or removes a stage |
| `POST /stages/:name/key` | engineer | Issues its controller's key, in place of the last |
| `POST`, `DELETE /scientists/:name/key`, `GET /scientists` | engineer | Issues, revokes or lists scientists' keys |
| `PUT`, `DELETE /arrangements/:name` | engineer | Saves or removes an arrangement |
| `GET /stages`, `/stages/:name` | scientist, engineer | Shows `status`, `position`, `reported`, `path`, `return_to`, `silent` and `last_drift` |
| `GET /arrangements`, `/arrangements/:name` | scientist, engineer | Lists or shows arrangements |
| `POST /runs` | scientist, engineer | Plans a run and starts it |
| `POST /runs/:id/cancel` | scientist, engineer | Ends it, so that the moving stage is told to hold |
| `GET /runs?limit=&from=`, `/runs/:id` | scientist, engineer | Shows runs, newest first |
| `POST /stages/:name/poll` | its controller | Reports a position, and gets an order |
| `GET /healthz` | anyone | Says that the server is up |

## Describing a stage

A stage's `box` is where it is at step 0. It and `mm_per_step` are in millimeters with up to nine
places, however they're written, so round a step such as 3.90625e-05. A negative `mm_per_step` runs
against the axis. `travel`, `parking` and all positions are whole steps. A description may also have
a `tolerance` and a `backlash`, which the next two sections explain.

A stage's `position` is where the service takes it to be, and `reported` is the number that its
controller last sent. A resting stage keeps both through a new description with the same `axis`,
`mm_per_step` and `box`, if both are within the new travel, and within the new tolerance of each
other. Its next report is judged against that position. After any other change it's lost until it
next polls. A stage that's already lost stays so.

## Tolerance

Encoders flicker, and motors settle beside their targets. So a description may have a `tolerance`, of
0 to 1,000,000 whole steps. If it's left out it's 0, and one step is drift.

**Choose a tolerance that covers the whole spread of the jitter,** since a first report may be at one
edge of it. An encoder that flickers one step each way needs 2. **Keep targets and parking at least
that far inside the travel limits,** which get no tolerance.

A report counts as the first of these that fits. "Within tolerance" includes exactly that far.

| A report | Counts as |
|-|-|
| Outside the travel limits, or from a lost stage | Itself |
| Within tolerance of an unfinished move's end, and at rest or past that end | The end |
| Within tolerance of the stage's `position` | That position |
| Any other | Itself |

Drift, arriving, stopping short, going backward and stalls all go by what it counts as, and that's
what `position` records. So jitter never shifts `position`, slow creep adds up to drift, and a jammed
motor that flickers still stalls. A resting stage that says it's moving is still lost, as a
`runaway`. A stage's `reported` is the number in its latest report, or null while it's lost, and a
drift's `reported` is the number that was sent too.

A stage occupies its tolerance on each side of its position, or beyond each end of the `path` of its
unfinished move, even past its limits. That counts when a run is planned, a move is cleared or an
arrangement is saved. A description isn't refused for making two stages touch, but neither can be
moved while they do.

## Backlash

A lead screw has slack, so a step is a slightly different place from above than from below. So a
description may have a `backlash`, of -1,000,000 to 1,000,000 whole steps, or 0 if it's left out. Its
sign is the direction in which the stage finishes: positive is toward higher steps.

**Switch off the controller's own correction,** which would be drift. **Choose a size that covers the
slack plus twice the tolerance,** since a stage may settle that far from each end of its last move.
**Leave room for that and one more tolerance, within the travel limits, on the side that it finishes
from.**

A stage's destination is its target, which is where the run has to leave it, or else where it
started. If the stage has backlash, a move there stays single only if it goes in the direction of
`backlash` by more than twice the tolerance. Any other becomes a pair of moves, which meet at a turn.
The turn is the size of `backlash` from the destination, or twice the tolerance plus one step if
that's further.

With a `backlash` of 50, a move from 10000 to 2000 goes to 1950, and straight after that to 2000.
With a `tolerance` of 5 too, so does one from 1990. Both are ordinary moves in the run's `moves` and
`moves_done`, but they count as one in choosing the shortest plan.

A move that stays single may be too short to take up all of the slack. A move to a parking position
that isn't the destination is always single. A stage that's in place isn't moved just to take up its
backlash.

The way to the turn has to be clear, so another stage may be parked for it. A turn has to be at least
the tolerance inside the travel limits. If they leave no room, the stage comes by way of a parking
position from which its move stays single, or else the run is blocked as `no_way_through`, which may
name that stage alone.

## How a run ends

A run's `status` is `running` until it becomes `complete`, `canceled`, `drifted` or `blocked`. A
`drifted` run names the stage, with its expected and reported positions. A `blocked` run lists some
`stages`, and gives one of these reasons:

| Reason | Those stages |
|-|-|
| `no_way_through` | Can't get past each other by stopping at their starts, goals and parking positions, or have no room to take up their backlash |
| `search_limit` | Are all of a tangle (a group that are in each other's way) that the planner gave up on, though there may be a way |
| `position_unknown` | Are lost: they haven't reported yet, are outside their limits, or are moving by themselves |
| `silent` | Haven't polled for 10 s, and have a target or a planned move to reach, or are in the way as below |
| `still_moving` | Haven't yet stopped since the last run |
| `not_cleared` | Were in the way of a planned move, which means a bug in the planner |

If any stages that `no_way_through` would name are silent, and have an unfinished move or a parking
position other than where they rest, the reason is `silent` and `stages` has just those, in order of
name. There may still be no way through once they poll.

A run gives one reason, for one group of stages. Once that's dealt with, the next may find another.

## Parked stages

A run that ends early may leave a stage parked, so each stage shows where it belongs as `return_to`,
which is null at first. When a run starts, each stage that it plans to move, and that its arrangement
leaves out, gets its `position` as `return_to`, unless it already has one. Any run whose arrangement
leaves the stage out then has that as its target, in every respect. So a retry brings it back, and is
blocked if the stage is away and silent, or can't get there.

`return_to` outlasts cancels, drift, silences and restarts. It's cleared just when:
- A run completes.
- A run whose arrangement lists the stage starts. That's how to leave it somewhere else.
- A description changes the stage's `axis`, `mm_per_step` or `box`, or puts `return_to` outside its
  travel.

A run that's blocked from the start sets and clears none.

## What a controller has to do

The service can only keep stages apart if their controllers follow these rules. It doesn't replace
limit switches or an emergency stop.

- Poll well within every 10 s, with a higher `sequence` each time, even for a retry. A poll that
  arrives after a later one gets 409 `stale_poll`, which says what number to exceed.
- Act only on the reply to the latest poll.
- On `{"order":"move","to":N}`, go straight to step N. Overshooting or backing up by more than the
  tolerance is drift, even while stopping. The order is repeated until the stage arrives.
- Report the position as it is now, even during a move. While a run waits for a stage, it has
  drifted if it's still at its start 10 s after its move was issued, or still says it's moving 10 s
  after its `position` last changed. That includes settling at the move's end, and advancing no
  further than the tolerance.
- On `{"order":"hold","reason":…}` or an error, stop. With no reply, either stop or finish the move.
- Say `"moving": false` only if the stage is still and will stay so until it gets a new move.

## Limits to know

### Descriptions and arrangements

- Boxes that touch collide. A tolerance only adds space along the axis, so put any margin in the box.
- Arrangements are in steps, so a new `mm_per_step`, `box` or `axis` changes where they take a stage,
  with no warning. Save them again.
- An arrangement or a description that leaves no room to turn for backlash is saved. Only a run finds
  that out.

### Arriving

- A stage that already rests within tolerance of its move's end arrives at its next report of rest,
  even if it never got the order or never moved.
- A stage that's at its target is in place even if it got there against its backlash, as after a
  cancel. Send it away and back to take up the slack.

### Drift and lost stages

- A drifted stage at rest is taken to be where it says, so check that before starting another run.
- Two stages that touch, as after drift, can't be moved even to part them. Move one by hand.
- A stage that reports a position outside its limits stops everything, until it reports rest within
  them.

### Silent stages

- A stage that's silent at rest is taken to stay put, and the others move around it.
- A run can be complete while a stage that it has no target for is silent in the middle of a move.
- A run waits, until it's canceled, for a stage that was told to hold and keeps moving. That happens
  when a stage that went silent on a move is heard moving again during a later run.
- A poll that can't be read, as when its position is a fraction or past 64 bits, gets 400 and counts
  as no poll. It doesn't stop the other stages.
- To retire a stage whose controller died while it was moving, make it safe, issue it a new key, and
  use that to report it at rest within its limits. It can be removed once no arrangement needs it.

### Planning

- The planner's work is bounded, so it doesn't always find the shortest plan, or any plan. That shows
  when several stages can only be parked once others have been. One such tangle of 7 stages gets 15
  moves where 13 would do.
- `search_limit` has been seen, though there was a plan, with as few as 9 stages, with 26 that have
  at most two parking positions each, and with a chain of 75 that each park across the next. It helps
  to remove parking positions that aren't needed, above all from the stages that cross the others.

### The server and its data

- The service's own faults can look like a stage's. A controller that stops short on an error or no
  reply has `drifted`, and an outage of 10 s ends a run as `silent`, naming the next stage to move.
- The 10 s limits follow the machine's clock, so don't step it. Setting it back delays noticing a
  silence or a stall, and setting it forward can end a run as if there had been one.
- `/healthz` is 200 even when nothing can be saved, as on a full disk. Polls and cancels then get 507
  or 503, and a run whose cancel failed goes on if saving works again within 10 s.
- If the data's journal is cut short, or the data is replaced by a copy, a stage that was sent a move
  may be shown as resting. Stop every motor, and let each poll, before starting a run.
- Data that has a `return_to` can't be opened by an earlier release, so back it up before upgrading.

## What's proved, and what's only tested

A proof is checked by the compiler, and covers every possible input. A test covers only the cases
that it tries.

**It's proved that the service never sends a move that could touch another stage,** going by the
descriptions and positions that it has on record. It's also proved that each move ends within the
travel limits, that a stage which goes silent on a move keeps its whole path, and that drift is
recorded and stops the run.

**That a complete run has every stage at its target is checked** each time that a run is saved. If it
weren't so, the change would be refused.

**The planner is only tested.** A fault in it could block a run or add needless moves, but couldn't
cause a collision, since each move is cleared again as it's sent. Canceling a run, signing in and
reading requests are only tested too.

None of this can make up for a box that's described too small, or for a controller that breaks the
rules above. The rest of this page gives the details.

### Proved

**The collision test** passes two stages just when their boxes share no point, wherever each is
within tolerance of its path, even between steps.

**One move to a destination** stays single, turns or is ruled out just as the section on backlash
says. If the stage has backlash, its motor finishes in that direction, wherever it is within its
tolerance at each end of its last move, and can't settle past a limit at a turn. Putting those moves
in a plan is only tested.

**These hold of every poll,** taking each report as the position that it counts as (see Tolerance):
- A move that's sent is on record, ends within the stage's limits, and can't touch any other stage's
  box at its recorded position, or any part of its unfinished move, wherever each of them is within
  its tolerance. None is sent while a stage is lost. This holds because each move is checked as it's
  sent, whatever the planner proposed.
- A stage only gets a move on its turn in a running run. A resting stage does get its planned move
  then, if it has kept polling, hasn't drifted, has a clear path and no other is heard moving. While
  the run lasts, the move is repeated until the stage arrives, drifts, goes silent or is obstructed.
- A poll is refused as stale just when its `sequence` isn't above the one on record. Otherwise its
  own goes on record.
- A report that a stage is still moving never frees any of its path. A stage is only taken to be at
  rest where it said that it was. One that's outside its limits, or moving other than along a move
  that it was sent, is lost. A poll changes nothing about any other stage but its `return_to`, and
  that only if it leaves no run running.
- A resting stage that reports any other position or any motion, or a moving one that's off its
  path or has gone backward, has that recorded as drift, even after a hold or a silence.
- It's also drift if a stage that the run is waiting for keeps polling, but stops short or stays at
  one position for 10 s without arriving.

**These hold of the number that a poll sends:**
- Unless the stage is then lost, that number is its `reported`, and is within its limits and within
  tolerance of its `position`.
- If it's beyond a resting stage's tolerance, that's drift and no run is left running, however near
  the last number was. If that stage is still at rest within its tolerance and limits, there's no
  drift, and its `position` stays the same.

**These hold of every change,** including cancels, the silence timer, new keys, descriptions and
removals:
- Only a stage's own controller can say where it is, or start, shorten or end its move. Until the
  move ends, the stage keeps its whole path and its description, and can't be removed, however long
  it's silent.
- A stage that's moving by itself or outside its limits can't be removed, and stays lost until its
  own controller reports.
- Apart from its own polls, a resting stage becomes lost just when its axis, step or box changes, or
  its `position` and `reported` don't fit its new travel and tolerance. Otherwise it keeps both, so
  new parking can't hide drift.
- A move starts only if it's clear, and every other unfinished move's stage has been silent for 10 s.
  Only a stage's own controller can change when it was last heard, or its recorded drift.
- Newly recorded drift leaves no run running. A run starts only once the last has ended, one that
  has ended is never edited, and no stage is added, removed or given another design during one.
- No arrangement is saved or left with a stage that's missing or a position outside its limits.

**The proofs are about what's on record,** so they rely on controllers following the rules above.
They trust the library's store, its clock and that later runs get higher ids. Telling whether a
caller is a stage's own controller is only tested. So are reading requests, saving a description as
it was sent, and writing replies.

### Checked on every change

The server refuses any change that would break one of these rules:
- Recorded positions, paths, parking positions and each `return_to` are within limits.
- A run is complete only when each stage that it has a target for is resting within tolerance of it.
  Taking those targets from the arrangement, and adding each parked stage's start, is only tested.
- No run completes with a stage away from its `return_to`, unless its arrangement lists that stage.
  A `return_to` is never changed, and is only cleared as Parked stages says. That it's set, and that
  runs do clear it, is only tested.
- The last move that a new run lists for a stage with backlash goes in that direction by more than
  twice the tolerance.
- A blocked run names at least one stage, and only real ones.
- Only engineers describe stages and issue keys, and only a new key sets a stage's `sequence` back.
- There are at most 100 stages and 1,000 arrangements.

### Only tested

Tests find each of these to be so, but nothing proves it:
- On 45,500 randomly drawn beamlines, the planner agrees with a brute-force model on whether there's
  a plan and on the fewest moves, and names no stage that isn't needed to block it. They have up to
  16 stages, up to 8 parking positions, all three axes, tolerances up to 2, backlash up to 4 either
  way, and stages that are silent at rest or on the move. Larger tests have one stage cross up to 99
  others, with parking that mostly doesn't help.
- A plan has the pairs of moves that backlash calls for and no others, on the 10,500 of those
  beamlines that have backlash. Both moves of a pair are proved clear, like any move that's sent.
- An arrangement isn't saved if its own stages may touch within their tolerances.
- A run chooses rightly between `silent` and `no_way_through`. On those beamlines, the stages that
  get `no_way_through` would have no plan even if they all polled.
- A run goes on to its next planned move when a stage arrives, including the second of a pair.
- A cancel ends a run, as does the silence of the stage that it's waiting for. A run that drift has
  stopped shows `drifted` and names the stage.
- A stall's 10 s outlast a restart, and start at the right time for a move from an earlier release.
- Simulated motors, on one fixed and 75 drawn beamlines, never collide through lost and late
  polls, cancels, silences, new keys and power losses. On 30 of them, motors settle beside their
  targets, and 15 of those have backlash. Disk faults are tried on the fixed one alone.
- Parked stages are brought back, on 20 drawn tangles whose runs are ended by cancels, drift,
  silences and power losses.
- Other tests cover sign-in and roles, races between callers, and the built server with 100 stages.
