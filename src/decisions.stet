// Approving, rejecting and withdrawing requests, and handing out exceptions.
import error
import json { Json }
import server/db { Tx }
import server/http
import server/verbs { Verbs }
import ./access { Manager, Writer }
import ./dispatch
import ./employees
import ./places { Decider, Decision }
import ./requests { Request }

pub fn add_routes(edit router: http.Router<Text>) {
  router.change("POST /requests/:id/decision", decide)
  router.change("POST /requests/:id/assign", assign)
}

type Note = Text where 1 <= it.char_count() <= 2000

data NewDecision is Json { decision: Decision, note: Note? = none }

fn decide(writer: Writer, edit tx: Tx, id: Int, new: NewDecision) -> Request {
  request = current_request(edit tx, writer, id)
  viewer = writer.viewer
  decider = Decider {
    id: viewer.id,
    is_author: viewer.id == request.author_id,
    is_manager: viewer.role is :manager,
  }

  place = request.place.closed(new.decision, decider) catch refusal {
    fail match refusal {
      :already_closed => error.conflict("That request is closed.", code: "already_closed")
      :not_yours => error.forbidden("That decision isn't yours to make.", code: "not_yours")
    }
  }

  closed = Request { ..copy request, place, closed_by: viewer.id, note: new.note }
  tx.save(access.open_requests(writer.turn), request, closed)
  closed
}

data Assignment is Json { approver_id: Int }

// The request's chain starts afresh from the new approver, so every rule of routing still applies.
fn assign(manager: Manager, edit tx: Tx, id: Int, new: Assignment) -> Request {
  writer = manager.writer
  request = current_request(edit tx, writer, id)
  if request.author_id == writer.viewer.id {
    fail error.forbidden("Another manager has to assign your own request.", code: "own_request")
  }

  if request.place.status is not :exception {
    fail error.conflict("That request isn't in the exception queue.", code: "not_an_exception")
  }

  employees.check_current(edit tx, "approver_id", new.approver_id)
  error.check(
    new.approver_id != request.author_id,
    "That's the request's author.",
    code: "own_approver",
  )
  tx.save(access.open_requests(writer.turn), request, Request {
    ..copy request,
    assigned_approver_id: new.approver_id,
  })

  assigned = current_request(edit tx, writer, id)
  if assigned.place.status is :exception {
    fail error.conflict(
      "Neither that approver nor their stand-ins can take it today.",
      code: "still_stuck",
    )
  }

  assigned
}

// For a few seconds after midnight the stored place may be yesterday's, so this routes it again.
fn current_request(edit tx: Tx, writer: Writer, id: Int) -> Request {
  dispatch.reroute_one(edit tx, writer.turn, id)
  error.found(tx.find<Request>(access.visible_requests(writer.viewer), id))
}
