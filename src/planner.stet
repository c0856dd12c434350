// Plans the moves for a whole beamline. One search of all the stages would take exponential time,
// so each stage is first planned as if it were alone, and only those whose plans can't be put one
// after another are searched together.
//
// A plan is only a proposal. The sequencer clears each move again as it issues it.
import graph { Graph }
import ./piece { Hop, Piece }
import ./run { Blockage, BlockReason }
import ./search

// The second is enough to park every other stage out of one's way, a few times over.
table work_allowed(strategy: search.Strategy) -> Int {
  :shortest => 10_000_000
  :quickest => 100_000_000
}

const work_to_narrow_down = 500_000_000
const work_per_suspect = 500_000

// Stages that were searched together, and their moves.
data Group { pieces: List<Piece>, hops: List<Hop> }

// Fails with a Blockage if it finds no plan.
pub fn plan(pieces: [Piece]) -> List<Hop> {
  var groups = pieces.map(piece => search_together([piece]))
  loop {
    waits_for = Graph.of_lists(groups.map(group => {
      List.filled_by(groups.size, i => i).filter(i => has_to_precede(groups[i], group))
    }))

    // Groups come after those that they wait for, and any that wait for each other are in one list.
    turns = waits_for.strongly_connected_components().to_lists()
    if turns.size == groups.size { return turns.flat_map(turn => groups[turn[0]].hops) }

    var merged = List<Group>()
    for turn in turns {
      group = if turn is [only] {
        groups[only]
      } else {
        search_together(turn.flat_map(i => groups[i].pieces).sorted_by(piece => piece.name))
      }

      merged.push(group)
    }

    groups = merged
  }
}

// While one group moves, each other is at its start or at its goal.
fn has_to_precede(first: Group, second: Group) -> Bool {
  first.hops.any(hop => second.pieces.any(piece => hop.sweep.meets(piece.goal_space())))
    or second.hops.any(hop => first.pieces.any(piece => hop.sweep.meets(piece.start_space())))
}

// If a group has no plan by itself, it has none among more stages either.
fn search_together(pieces: List<Piece>) -> Group {
  var outcome = try_search(pieces, :shortest)
  if outcome is :too_hard { outcome = try_search(pieces, :quickest) }
  match outcome {
    :found(hops) => Group { pieces, hops }
    :impossible => fail narrow_down(pieces, :no_way_through)
    :too_hard => fail narrow_down(pieces, :search_limit)
  }
}

// Leaves out stages for as long as the rest still have no plan, so that bystanders aren't named.
// That often leaves few enough to show that a group which was too hard is impossible.
fn narrow_down(pieces: [Piece], first_reason: BlockReason) -> Blockage {
  var suspects = copy pieces, reason = first_reason, work_left = work_to_narrow_down
  var batch = suspects.size
  while batch > 1 {
    batch = batch.ceil_div(2)
    var at = 0
    while at < suspects.size and work_left > 0 {
      rest = suspects[..at] + suspects[min(at + batch, suspects.size)..]
      var allowance = work_per_suspect * rest.size
      work_left -= allowance
      outcome = search.find(rest, :quickest, edit allowance)
      work_left += allowance

      if outcome is :impossible { reason = :no_way_through }
      if outcome is :impossible or (outcome is :too_hard and reason is :search_limit) {
        suspects = rest
      } else {
        at += batch
      }
    }
  }

  // Suspects that were only too hard for their small allowance may well have a plan.
  named = if reason is :search_limit { pieces } else { suspects[..] }
  Blockage { reason, stages: named.map(piece => piece.name) }
}

fn try_search(pieces: [Piece], strategy: search.Strategy) -> search.Outcome {
  var work_left = work_allowed(strategy)
  search.find(pieces, strategy, edit work_left)
}
