# Reviews

The owner has settled every case below. The parked stage in case 1, and cases 2, 3 and 8, were
changed. The rest stay as built, and README.md gives their limits.

## 2027-01-07, at cedda75

**No bug found.** All of this was tried on the built server, over HTTP.

- About 12,000 runs on drawn beamlines of up to 100 stages, with tolerance and backlash. Each plan
  was replayed in a separate model, and 7,900 answers were compared with brute force. None collided,
  was longer than needed or was wrongly blocked.
- About 4,700 tangles of up to 99 stages. The slowest answer took 1.4 s. Another tangle of 99 didn't
  hold up its stages' polls.
- About 1,350 runs with motors that jitter, poll at once and lose replies, through cancels and 40
  kills. There was no collision, false drift or finish from the wrong side.
- Odd numbers, names and JSON; strangers and wrong roles; repeated and racing requests; a restart in
  each move of a backlash pair, in a stall and after a silence; and paging after 1,100 runs.
- A second server on the same data, and a journal that's altered, emptied or missing. Each refuses
  to start.

Stepping the clock, a full disk and upgrading older data weren't tried.

### For the owner to decide

These follow README.md or NOTES.md, but could hurt a user. The first five use README.md's detector,
sample and `far`.

1. **Should a new run bring back a stage that an ended run parked?** Start `far`, let the sample park
   at 0, cancel, and start `far` again. It's `complete` with the sample at 0 and not 5000, and doesn't
   say so. A run can also be `complete` while a stage that it leaves out is silent in mid-move.
2. **Should a move's direction allow for tolerance?** The detector has `backlash` 50 and `tolerance`
   5, and reports 2005 at `position` 2000. A run to 2002 has one move, which takes the motor down,
   against its backlash, and is `complete`.
3. **Should a `backlash` that's within the tolerance be refused?** With `backlash` 4 and `tolerance`
   5, a run from 9000 to 2000 sends 1996 and then 2000. If the detector stops at 2001 and never gets
   the second order, the run is still `complete`. README.md advises a larger backlash.
4. **Is a stage in place if it's known to have come from the wrong side?** With `backlash` 50, cancel
   a move from 10000 to 1950 so that it stops at 2000. A new run to 2000 is `complete` with no moves.
   The ticket asks for that.
5. **Should an arrangement that leaves no room for backlash be refused?** With `backlash` 50, a target
   of 0 to 49 is saved, but its run from 2000 gets `no_way_through`, naming just the detector.
6. **Should the planner try harder before `search_limit`?** It gives up within half a second on
   beamlines that are simpler than README.md's example. Two of 3,200 small drawn tangles did so with
   9 stages, though they had plans of 14 and 15 moves. The 26 stages below get it too, and get a plan
   of 50 moves once the detectors' one parking position is removed. A step is 1 mm, travel is 0 to 100
   unless given, and i is 0 to 11.

   | Stage | Axis | Box: x, y, z | Parking | Rests at | Target |
   |-|-|-|-|-|-|
   | `det0`, travel 0 to 2700 | x | 0–10, 50–60, 0–10 | 1300 | 0 | 2700 |
   | `det1`, travel 0 to 2700 | x | 0–10, 50–60, 20–30 | 1300 | 2700 | 0 |
   | `screen`i | y | 200–210 plus 200i, 0–10, 0–40 | 0, 10 | 50 | |
   | `slit`i | x | 150–160 plus 200i, 25–35, 0–40 | 0, 100 | 50 | |

7. **Should stages have to report again after the journal is cut short?** The store takes that for a
   torn write, logs it, and starts from the earlier state. With the last 30 bytes cut off by hand, a
   stage that had been sent a move was shown as `resting`, with no path. No kill caused this.

The gaps that the owner has already settled, and that were tried, behave as written: an unreadable
poll, a held stage that keeps moving, and an arrangement whose stages touch after a new description.

## 2027-01-07, at eba46aa

**No bug found.** This looked where the review above didn't, on the built server. The clock and the
disk's faults were faked at its system calls.

- Upgrades from b18d29d and 953ca6c: with a move just sent, in mid-move, after drift and with a lost
  stage. Nothing was lost, and each run that was going completed.
- A full disk, a failed sync, and a data folder that's linked, removed or swapped while in use. No
  move was sent by a poll that couldn't be saved.
- The clock set back an hour, back to 1970, and forward. Runs stayed in order, even after a restart.
- About 60,000 polls in 10,600 runs, with controllers that jam, back up, run away and go silent, among
  cancels and new descriptions. Each order, position and status matched a separate model.
- The most data that's allowed: 100 stages, 1,000 arrangements of all of them, and 1,000 runs of 298
  moves. Through 1.2 million polls, memory stayed near 115 MB, the data under 180 MB and each poll
  under 0.1 s. A restart took 0.3 s.
- 60 hard plans at once on one core, which didn't hold up polls. Rails, grids and chains of up to 100
  stages, whose slowest answer took 4.2 s.

### For the owner to decide

These too follow README.md or NOTES.md, and use README.md's detector, sample and `far`.

8. **Should the turn for backlash keep a tolerance inside the limits?** The detector has `backlash` 50
   and `tolerance` 2. A target of 50 follows all of README.md's advice, but its run from 2000 turns at
   0. If the detector settles at -1 it's lost, and no stage can move until it's brought back.
9. **Should a stage that stops as README.md says be blamed for drift?** A controller has to stop on an
   error, and may on no reply. Restart the server while the sample is parking, and have it report rest
   at 3900. The run is `drifted`, and the sample's `last_drift` looks like a motor's fault.
10. **Should the server's own downtime count as a stage's silence?** Stop it for 11 s while the sample
    is parking. The sample reports that it has arrived as soon as it's back, but the run is blocked as
    `silent` and names the sample.
11. **Should a new `mm_per_step` or `box` warn of saved arrangements?** Change the detector's step from
    0.01 to 0.02. `far` still sends it to 10000, which is now 100 mm further on, and is `complete`.
12. **Should there be a way to part two stages that touch?** If one drifts up against another on the
    same rail, even a run straight back from it gets `no_way_through`. It has to be moved by hand.
13. **Should the 10 s limits use a clock that can't be stepped?** With the clock set back an hour, a
    jammed sample was still told to move 20 s later, and a dead one wasn't `silent`. With it set 11 s
    forward, the run ended, and a new one sent another stage on a clear path before the sample had
    been told to hold.
14. **Should `/healthz` fail when nothing can be saved?** With the disk full or the data folder gone,
    it's 200 while polls get 507 or 503. On a full disk a cancel gets 507 too, and the run goes on if
    space comes back within 10 s.

Two more for the cases above. For 6: a chain of 75 stages with one parking position each, where each
parks across the next, gets `search_limit`, though 74 get a plan. For 7: if the data folder is swapped
for a copy while in use, a move can still be sent in the moment before writes are refused. After a
restart on the copy, that stage is shown as `resting`.
