# Notes

## Open questions
- **Should a stage that goes silent at rest stop the others?** The spec only speaks of silence while
  moving. Here it's taken to stay where it last reported, and the others move around it.
- **What about a position that's reported outside the travel limits?** The spec says that there are
  none, but a controller can send one. It's never taken as the stage's position. The stage counts as
  lost, and nothing moves until it reports a position within its limits.
- **How is a stage retired if its controller dies while it's moving, or outside its limits?** Here
  it can't be removed until a report says that it's at rest. An engineer who has made it safe can
  issue it a new key and send that report.
- **Is there a tolerance for drift, or a safety margin?** The spec gives neither. One step is drift,
  and boxes that just touch collide, so engineers put their margin in the box.
- **Should a poll that can't be read stop the others?** Here it gets 400 and counts for nothing, even
  if its position is a fraction or past 64 bits. The stage then goes silent where it last was.
- **Must a plan be found whenever there is one?** The spec allows for a plan that can't be completed,
  so the search is bounded. README.md says where it gives out.
- **Can the machine's clock be stepped?** Here the 10 s limits follow it. If it's set back an hour, a
  dead controller goes unnoticed for that long, though its stage keeps its path. If it's set forward
  10 s or more, the run is blocked as `silent`.
- **May scientists save arrangements?** The spec has them choose one. Here only engineers save them.

## Rules that must always hold
1. No move that's issued sweeps through another stage's box, or through the path of another stage's
   unfinished move.
2. A stage that was sent a move occupies its whole path until its controller says that it has
   stopped, whatever becomes of the run, the controller or this service.
3. No stage is sent, parked or recorded outside its travel limits.
4. Stages move one at a time. Only one that has gone silent is worked around.
5. Drift is reported and stops the run, and nothing moves while any stage's position is unknown.
6. A run is complete only when every stage is where it should be. A run that's blocked names the
   stages that block it.
7. Only a stage's own controller can say where it is, and only an engineer can describe it.
8. A stage that's moving by itself or outside its limits stays on record as lost, and so stops the
   others, until its controller reports it at rest within its limits.
9. A stage that goes backward during a move, or stalls for 10 s while a run waits for it, is
   reported as drifted and stops the run.
10. Changing only a stage's parking never hides drift.

## Other rules
- A stage that an arrangement leaves out may be parked, and is then brought back to where it was.
- During an unfinished move, a report that's nearer the start than the last one is drift, moving or
  not, even after a hold or a silence. Any drift during a move has the move's end as `expected`.
- While a run waits for its move, a stage has also drifted if it stops short, or says it's moving at
  a position that it first reported 10 s or more ago, even the move's end. At its start, moving or
  not, the 10 s count from when the move was issued. A restart doesn't reset them, and a move that
  was saved before they were recorded counts from its last poll.
- A stage that keeps advancing has no time limit. Nor has one that was told to hold, which may stop
  anywhere on the rest of its path.
- A drifted stage that's at rest is taken to be where it says. One that's on its path and says it's
  moving is told to hold, and keeps its whole path until it says that it has stopped.
- A run that has ended never resumes, and doesn't bring parked stages back. A new one is planned
  from where the stages are.
- A silent stage is never moved. If it's at rest at its target, it counts as in place.
- If a silent stage is heard moving again, it's told to hold, and no new move starts until it stops.
- A run that's blocked from the start is still recorded, and gets 201. If the stages change while a
  run is being planned, it gets 409 `changed` and isn't recorded.
- No stage is described or removed during a run or its own unfinished move. One that's outside its
  limits or moving by itself can be described anew.
- A stage can't be removed, or lose travel, while an arrangement needs it. An arrangement whose own
  stages would touch isn't saved. Changing or removing one doesn't affect a run that has started.
- A new description may make a saved arrangement's stages touch. No move takes them there, but if
  they're there already, its run is complete.
- A controller's new key starts its `sequence` again from 1. Any scientist may cancel any run.
- Names are 1 to 64 lower-case letters, digits, `-` or `_`, and any other gets 404 in a path.
- There are at most 100 stages, with 8 parking positions each, and 1,000 arrangements. The latest
  1,000 runs are kept, and each stage's latest drift.
- Positions fit in 32 bits, a step is at most 1 mm, and a box at step 0 is within 1 km of the origin.
