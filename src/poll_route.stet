// The route that stage controllers call.
import json { Json }
import server/http
import server/verbs { Verbs }
import ./access { Controller }
import ./sequencer { HoldReason }
import ./stage { Report }
import ./state { database }

pub fn add_routes(edit router: http.Router<Text>) { router.write("POST /stages/:name/poll", poll) }

type OrderView = move(Move) | hold(Hold)
data Move { to: Int }
data Hold { reason: HoldReason }
OrderView is Json { tag = :member("order") }

// This doesn't use `database.write`, which would answer a repeated idempotency key with a stored
// order that may no longer be safe.
fn poll(controller: Controller, report: Report) -> OrderView {
  order = database.change(controller.caller, (state, tx) => {
    // The rules' proofs can't see who was admitted. This is the only change that tests it, so
    // they show that no other can move a stage or free its path, whoever calls it.
    access.refuse_unless_controller(controller.stage, tx.user_id, tx.role)
    tx.allow_when_full()
    sequencer.poll(edit state, controller.stage, report, tx.now)
  })

  match order {
    :move(to) => :move(Move { to })
    :hold(reason) => :hold(Hold { reason })
  }
}
