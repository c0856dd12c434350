# Notes

## Open questions
None.

## Rules that must always hold
1. No move that's issued sweeps through another stage's box, or through the path of another stage's
   unfinished move, wherever each of them is within its tolerance.
2. A stage that was sent a move occupies its whole path until its controller says that it has
   stopped, whatever becomes of the run, the controller or this service. One that may still be moving
   never frees any of its path, even if it has drifted.
3. No stage is sent, parked or recorded outside its travel limits.
4. Stages move one at a time. Only one that has gone silent is worked around.
5. Drift is reported and stops the run, and nothing moves while any stage's position is unknown.
6. A run is complete only when every stage is where it should be. A run that's blocked names the
   stages that block it.
7. Only a stage's own controller can say where it is, and only an engineer can describe it.
8. A stage that's moving by itself or outside its limits stays on record as lost, and so stops the
   others, until its controller reports it at rest within its limits.
9. A stage that goes backward during a move, or stalls for 10 s while a run waits for it, is
   reported as drifted and stops the run. That's judged by what its reports count as.
10. Changing only a stage's parking or backlash never hides drift.
11. A stage that isn't lost has its latest report within its limits and within tolerance of its
    `position`, so a run completes only with every stage within tolerance of its target.
12. However small its steps, a resting stage that strays beyond its tolerance is reported as drifted
    and stops the run.
13. When a run completes, each motor with backlash that it moved last went in that direction,
    wherever it was within its tolerance. A run that an earlier release planned keeps its moves.
14. A `backlash` of 0 adds no move, and rules none out.
15. No run completes with a stage still away from its `return_to`, unless its arrangement lists that
    stage.
16. A turn for backlash is at least the stage's tolerance inside its travel limits.

## Other rules
- A stage that's silent at rest is taken to stay put, and the others move around it.
- A position outside the limits is never taken as a stage's own. The stage is lost, and nothing moves.
- A poll that can't be read gets 400 and counts as no poll.
- A stage that died while moving is retired by a new key and a report of rest. That report is judged
  like any other, so it may be drift.
- A stage's `tolerance` is 0 to 1,000,000 steps, and 0 if it's left out or was saved without one.
- A report outside the limits, or from a lost stage, counts as itself. Otherwise one within tolerance
  of an unfinished move's end counts as the end, if it's at rest or past the end. Otherwise one within
  tolerance of `position` counts as that, and any other as itself. The rules here apply to what it
  counts as, which `position` records.
- A drift's `reported` and a stage's are the number that was sent. A stage's is null while it's lost,
  and starts as its `position` if it was saved without one.
- A stage occupies its tolerance beyond its position or each end of its path, even past its limits.
  Boxes that touch collide.
- A stage is in place just when its `position` is its target, so a move shorter than the tolerance is
  still sent, and can only arrive after that.
- A description with the same axis, step and box keeps a resting stage's `position` and `reported`,
  if both are within the new travel, and within the new tolerance of each other. Otherwise it's lost.
- A stage's `backlash` is -1,000,000 to 1,000,000 steps, and 0 if it's left out or was saved without
  one. Positive means that it finishes toward higher steps.
- A move that reaches a stage's destination is made a pair as README.md says, even if the stage has
  to leave again later. A move's length and direction go by `position`, and not by `reported`.
- No description or arrangement is refused for leaving no room to take up backlash.
- A parking position isn't a turn, so it may be right at a limit, even for a stage that comes by way
  of it for lack of room to turn.
- The search for a plan is bounded, so it may miss one.
- The 10 s limits follow the machine's clock, which shouldn't be stepped.
- Only engineers save arrangements.
- The rules that are checked on every change needn't also be proved.
- A stage that an arrangement leaves out may be parked, and is then brought back to where it was.
- During an unfinished move, a report that's nearer the start than the last one is drift, moving or
  not, even after a hold or a silence. Any drift during a move has the move's end as `expected`.
- While a run waits for its move, a stage has also drifted if it stops short, or says it's moving at
  a position that it first reported 10 s or more ago, even the move's end. At its start, moving or
  not, the 10 s count from when the move was issued. A restart doesn't reset them, and a move that
  was saved before they were recorded counts from its last poll.
- A stage whose `position` keeps advancing has no time limit. Nor has one that was told to hold,
  which may stop anywhere on the rest of its path.
- A drifted stage that's at rest is taken to be where it says. One that's on its path and says it's
  moving is told to hold, and keeps its whole path until it says that it has stopped.
- A run that has ended never resumes. A new one is planned from where the stages are.
- A stage that was saved without a `return_to` has none, even if a run that was going had parked it.
  That run still brings it back, unless it ends early.
- A `return_to` doesn't stop a stage from being removed, and goes with it.
- A silent stage is never moved. If it's at rest at its target, it counts as in place.
- If a silent stage is heard moving again, it's told to hold, and no new move starts until it stops.
- A run waits, until it's canceled, for a stage that was told to hold and keeps moving.
- A run that's blocked from the start is still recorded, and gets 201. If the stages change while a
  run is being planned, it gets 409 `changed` and isn't recorded.
- No stage is described or removed during a run or its own unfinished move. One that's outside its
  limits or moving by itself can be described anew.
- A stage can't be removed, or lose travel, while an arrangement needs it. An arrangement whose own
  stages would touch isn't saved. Changing or removing one doesn't affect a run that has started.
- A new description may make a saved arrangement's stages touch. No move takes them there, but if
  they're there already, its run is complete.
- A controller's new key starts its `sequence` again from 1. Any scientist may cancel any run.
- Names are 1 to 64 lower-case letters, digits, `-` or `_`, and any other gets 404 in a path.
- There are at most 100 stages, with 8 parking positions each, and 1,000 arrangements. The latest
  1,000 runs are kept, and each stage's latest drift.
- Positions fit in 32 bits, a step is at most 1 mm, and a box at step 0 is within 1 km of the origin.
