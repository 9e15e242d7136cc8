// Approving, rejecting and withdrawing requests, and handing out exceptions.
import error
import json { Json }
import sql
import server/db { Tx }
import server/http
import server/verbs { Verbs }
import ./access { Manager, Requests, Viewer, Writer }
import ./dispatch
import ./employees
import ./places { Decider, Decision, Place, Status }
import ./requests { Request }

pub fn add_routes(edit router: http.Router<access.Credential>) {
  router.change("POST /requests/:id/decision", decide)
  router.change("POST /requests/:id/assign", assign)
}

type Note = Text where 1 <= it.char_count() <= 2000

data NewDecision is Json { decision: Decision, note: Note? = none }

spec fn may_close(viewer: Viewer, request: Request, status: Status) -> Bool {
  is_holder = request.place.status is :waiting and request.place.holder_id == some(viewer.id)
  is_queued = request.place.status is :exception
  match status {
    :approved => is_holder
    :rejected => is_holder or (is_queued and viewer.role is :manager)
    :withdrawn => viewer.id == request.author_id and (is_queued or request.place.status is :waiting)
    :waiting | :exception => false
  }
}

fn decide(writer: Writer, edit tx: Tx, id: Int, new: NewDecision) -> Request {
  // What's saved is this request, closed in the caller's name by a decision that's theirs to make.
  claim before Tx.save<Requests, sql.Everyone, Request>(_, _, open, closed) {
    (last current_request(_, _, id) returned current and identical(current, open))
      and may_close(writer.viewer, open, closed.place.status)
      and closed.closed_by == some(writer.viewer.id)
  }

  // Nothing else about it changes, so it keeps its chain and limit.
  claim before Tx.save<Requests, sql.Everyone, Request>(_, _, open, closed) {
    identical(closed, Request {
      ..open,
      place: Place { ..open.place, status: closed.place.status, holder_id: none, reason: none },
      closed_by: closed.closed_by,
      note: new.note,
    })
  }

  request = current_request(edit tx, writer, id)
  viewer = writer.viewer
  decider = Decider {
    id: viewer.id,
    is_author: viewer.id == request.author_id,
    is_manager: viewer.role is :manager,
  }

  place = request.place.closed(new.decision, decider) catch refusal {
    fail match refusal {
      :already_closed => error.conflict("That request is closed.", code: "already_closed")
      :not_yours => error.forbidden("That decision isn't yours to make.", code: "not_yours")
    }
  }

  closed = Request { ..copy request, place, closed_by: viewer.id, note: new.note }
  tx.save(access.open_requests(writer.turn), request, closed)
  closed
}

data Assignment is Json { approver_id: Int }

// The request's line starts afresh from the new approver, so every rule of routing still applies.
fn assign(manager: Manager, edit tx: Tx, id: Int, new: Assignment) -> Request {
  claim if succeeds {
    after Tx.save<Requests, sql.Everyone, Request> returned _ {
      dispatch.reroute_one(_, _, id) returned _
    }
  }

  writer = manager.writer
  request = current_request(edit tx, writer, id)
  if request.author_id == writer.viewer.id {
    fail error.forbidden("Another manager has to assign your own request.", code: "own_request")
  }

  if request.place.status is not :exception {
    fail error.conflict("That request isn't in the exception queue.", code: "not_an_exception")
  }

  employees.check_current(edit tx, "approver_id", new.approver_id)
  error.check(
    new.approver_id != request.author_id,
    "That's the request's author.",
    code: "own_approver",
  )
  tx.save(access.open_requests(writer.turn), request, Request {
    ..copy request,
    assigned_approver_id: new.approver_id,
  })

  assigned = current_request(edit tx, writer, id)
  if assigned.place.status is :exception {
    fail error.conflict(
      "Neither that approver nor their stand-ins can take it today.",
      code: "still_stuck",
    )
  }

  assigned
}

// For a few seconds after midnight the stored place may be yesterday's, so this routes it again.
fn current_request(edit tx: Tx, writer: Writer, id: Int) -> Request {
  claim before access.visible_requests { dispatch.reroute_one(_, _, id) returned _ }

  dispatch.reroute_one(edit tx, writer.turn, id)
  error.found(tx.find<Request>(access.visible_requests(writer.viewer), id))
}
