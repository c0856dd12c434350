# Notes

## Open questions
- **Should a stage that goes silent at rest stop the others?** The spec only speaks of silence while
  moving. Here it's taken to stay where it last reported, and the others move around it.
- **What about a position that's reported outside the travel limits?** The spec says that there are
  none, but a controller can send one. It's never taken as the stage's position. The stage counts as
  lost, and nothing moves until it reports a position within its limits.
- **Is there a tolerance for drift, or a safety margin?** The spec gives neither. One step is drift,
  and boxes that just touch collide, so engineers put their margin in the box.
- **May scientists save arrangements?** The spec has them choose one. Here only engineers save them.

## Rules that must always hold
1. No move that's issued sweeps through another stage's box, or through the path of another stage's
   unfinished move.
2. A stage that was sent a move occupies its whole path until its controller says that it has
   stopped, whatever becomes of the run, the controller or this service.
3. No stage is sent, parked or recorded outside its travel limits.
4. Stages move one at a time. Only one that has gone silent is worked around.
5. Drift is reported and stops the run, and nothing moves while any stage's position is unknown.
6. A run is complete only when every stage is where it should be. A run that's blocked names the
   stages that block it.
7. Only a stage's own controller can say where it is, and only an engineer can describe it.
