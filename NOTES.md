# Notes

## Open questions
None.

## Rules that must always hold
1. No move that's issued sweeps through another stage's box, or through the path of another stage's
   unfinished move, wherever each of them is within its tolerance.
2. A stage that was sent a move occupies its whole path until its controller says that it has
   stopped, whatever becomes of the run, the controller or this service, and even if it has drifted.
3. No stage is sent, parked or recorded outside its travel limits, and a turn for backlash is at
   least the stage's tolerance inside them.
4. Stages move one at a time. Only one that has gone silent is worked around.
5. Drift is reported and stops the run. That includes a resting stage that strays beyond its
   tolerance, however small its steps, and a moving one that goes backward, or stalls for 10 s while
   a run waits for it, as judged by what its reports count as. Changing only a stage's parking or
   backlash never hides drift.
6. Nothing moves while any stage is lost. One that's moving by itself or outside its limits stays on
   record as lost until its controller reports it at rest within them. A stage that isn't lost has
   its latest report within its limits, and within tolerance of its `position`.
7. A run is complete only when every stage is within tolerance of its target. For a stage that the
   arrangement leaves out, that's its `return_to`, if it has one.
8. When a run completes, each motor with backlash that it moved last went in that direction,
   wherever it was within its tolerance.
9. A run that's blocked names the stages that block it.
10. Only a stage's own controller can say where it is, and only an engineer can describe it.

## Other rules
These are the ones that neither SPEC.md nor README.md gives.

### Names and sizes
- Names are 1 to 64 lower-case letters, digits, `-` or `_`. Any other gets 404 in a path, and 400 as
  the arrangement of a new run.
- Positions fit in 32 bits, a step is at most 1 mm, and a box at step 0 is within 1 km of the origin.
- A stage has at most 8 parking positions.
- The latest 1,000 runs are kept, and each stage's latest drift.
- `GET /runs` takes a `limit` of 1 to 100, which is 20 if it's left out. If there are more runs, its
  `next` is the `from` of the next page.

### Descriptions and arrangements
- A stage that's outside its limits or moving by itself can be described anew.
- A `return_to` doesn't stop a stage from being removed, and goes with it.
- A new description may make a saved arrangement's stages touch. No move takes them there, but if
  they're there already, its run is complete.
- Changing or removing an arrangement doesn't affect a run that has started.

### Runs
- A run that's blocked from the start is still recorded, and gets 201. If the stages change while a
  run is being planned, it gets 409 `changed` and isn't recorded.
- If stages keep a run from being planned for different reasons, it gives the reason of the first of
  them by name.
- A run that has ended never resumes. A new one is planned from where the stages are.
- Any scientist may cancel any run. Canceling one that has ended gets 200, and leaves it as it was.
- A stage is in place just when its `position` is its target, so a move shorter than the tolerance is
  still sent, and can only arrive after that.

### Backlash
- A move to a stage's destination is made a pair even if the stage has to leave again later. A move's
  length and direction go by `position`, and not by `reported`.
- A parking position isn't a turn, so it may be right at a limit, even for a stage that comes by way
  of it for lack of room to turn.

### Polls, drift and silence
- A `sequence` is at least 1, and a controller's new key starts it again from there.
- Any drift during a move has the move's end as `expected`.
- A stage whose `position` keeps advancing has no time limit. Nor has one that was told to hold,
  which may stop anywhere on the rest of its path.
- A silent stage is never moved. If it's at rest at its target, it counts as in place.
- If a silent stage is heard moving again, it's told to hold, and no new move starts until it stops.
- The report of rest that retires a dead controller's stage is judged like any other, so it may be
  drift.

### Data from an earlier release
- A stage that was saved without a `tolerance` or a `backlash` has 0, and one without a `reported`
  starts with its `position` as that.
- A stage that was saved without a `return_to` has none, even if a run that was going had parked it.
  That run still brings it back, unless it ends early.
- A run that was going keeps its moves, even if they don't meet rule 8.
- A move that was saved without the time of its last progress counts a stall from its last poll,
  unless it's still at its start.
