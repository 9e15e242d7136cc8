// Approving, rejecting and withdrawing requests.
import error
import json { Json }
import server/db { Tx }
import server/http
import server/verbs { Verbs }
import ./access { Writer }
import ./dispatch
import ./places { Decider, Decision }
import ./requests { Request }

pub fn add_routes(edit router: http.Router<Text>) {
  router.change("POST /requests/:id/decision", decide)
}

type Note = Text where 1 <= it.char_count() <= 2000

data NewDecision is Json { decision: Decision, note: Note? = none }

fn decide(writer: Writer, edit tx: Tx, id: Int, new: NewDecision) -> Request {
  // For a few seconds after midnight, the stored place may be yesterday's.
  dispatch.reroute_one(edit tx, writer.turn, id)

  viewer = writer.viewer
  request = error.found(tx.find<Request>(access.visible_requests(viewer), id))
  decider = Decider {
    id: viewer.id,
    is_author: viewer.id == request.author_id,
    is_manager: viewer.role is :manager,
  }

  place = request.place.closed(new.decision, decider) catch refusal {
    fail match refusal {
      :already_closed => error.conflict("That request is closed.", code: "already_closed")
      :not_yours => error.forbidden("That decision isn't yours to make.", code: "not_yours")
    }
  }

  closed = Request { ..copy request, place, closed_by: viewer.id, note: new.note }
  tx.save(access.open_requests(writer.turn), request, closed)
  closed
}
