// Where a request sits, as it's stored and shown.
import json { Json }
import sql { Row }
import time { Date }
import ./money { Limit }
import ./routing { Plans, Purchase, Reason, Route }

// A request is open while it's waiting with its holder, or is an exception.
pub type Status = waiting | exception | approved | rejected | withdrawn
pub Status is Json
pub Status is Row

pub data Place {
  status: Status,
  holder_id: Int?,
  chain: List<Int>,
  chain_limit: Limit?,
  reason: Reason?,         // Why it's an exception
  passed_over: List<Int>,  // Those on its line before the chain's first person
}

pub Place is Json { writes_null = true }
pub Place is Row

// An open request belongs with the person at the end of a chain that keeps every limit, and starts
// as low on its line as any does, or in the exception queue if there's no such chain.
pub spec fn is_right(plans: Plans, day: Date, purchase: Purchase, place: Place) -> Bool {
  match place.status {
    :waiting => place.chain_limit is some(limit)
      and purchase.amount <= limit
      and routing.is_chain(plans, day, purchase, limit, place.chain)
      and place.holder_id == place.chain.last()
      and routing.climbs_to(plans, purchase, place.passed_over, place.chain[0])
      and routing.are_unable(plans, day, purchase, place.passed_over)
    :exception => place.holder_id is none and every chain: List<Int> {
      not routing.is_chain(plans, day, purchase, purchase.amount, chain)
    }
    :approved | :rejected | :withdrawn => false
  }
}

pub fn find(plans: Plans, day: Date, purchase: Purchase) -> Place {
  claim is_right(plans, day, purchase, result)

  Place.of(routing.route(plans, day, purchase))
}

fn Place.of(take route: Route) -> Place {
  // It's with exactly one person or in the exception queue, and never both.
  claim match old route {
    :held(hold) => result.status is :waiting
      and result.holder_id == some(hold.holder_id)
      and result.chain_limit == some(hold.limit)
      and result.chain == hold.chain
      and result.passed_over == hold.passed_over
      and result.reason is none
    :stuck(end) => result.status is :exception
      and result.holder_id is none
      and result.reason == some(end.reason)
      and result.chain == end.chain
      and result.passed_over == end.passed_over
  }

  match take route {
    :held(hold) => Place {
      status: :waiting,
      holder_id: hold.holder_id,
      chain: hold.chain,
      chain_limit: hold.limit,
      reason: none,
      passed_over: hold.passed_over,
    }
    :stuck(end) => Place {
      status: :exception,
      holder_id: none,
      chain: end.chain,
      chain_limit: none,
      reason: end.reason,
      passed_over: end.passed_over,
    }
  }
}

// ## Closing a request

pub type Decision = approve | reject | withdraw
pub Decision is Json

pub type Refusal = already_closed | not_yours

// Who is deciding.
pub data Decider { id: Int, is_author: Bool, is_manager: Bool }

// Returns the request's last place.
pub fn Place.closed(self, decision: Decision, decider: Decider) -> Place {
  claim if succeeds {
    @status is :waiting | :exception
      and result.holder_id is none
      and result.status == match decision {
        :approve => Status.approved
        :reject => Status.rejected
        :withdraw => Status.withdrawn
      }
  }

  // Nobody but the holder approves, not even a manager, and the holder always can.
  claim if decision is :approve {
    succeeds == (@status is :waiting and @holder_id == some(decider.id))
  }

  // The holder may reject a request, and a manager may reject one that's in the queue.
  claim if decision is :reject {
    succeeds == match @status {
      :waiting => @holder_id == some(decider.id)
      :exception => decider.is_manager
      :approved | :rejected | :withdrawn => false
    }
  }

  // Its author may withdraw it for as long as it's open, and nobody else may.
  claim if decision is :withdraw {
    succeeds == (decider.is_author and @status is :waiting | :exception)
  }

  // Closing never rewrites the record of who could decide, up to what amount, or who was passed
  // over.
  claim if succeeds {
    result.chain == @chain
      and result.chain_limit == @chain_limit
      and result.passed_over == @passed_over
  }

  if @status is not (:waiting | :exception) { fail Refusal.already_closed }
  is_holder = @status is :waiting and @holder_id == some(decider.id)
  (is_allowed, status) = match decision {
    :approve => (is_holder, Status.approved)
    :reject => (is_holder or (@status is :exception and decider.is_manager), Status.rejected)
    :withdraw => (decider.is_author, Status.withdrawn)
  }

  if not is_allowed { fail Refusal.not_yours }
  Place { ..self, status, holder_id: none, reason: none }
}
