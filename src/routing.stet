// Where a request goes on a given day. Nothing here reads the database or the clock.
part routing_proof

import json { Json }
import sql { Row }
import time { Date }
import ./lines { Escalations }
import ./money { Amount, Limit }

// Both days are included.
pub data Period { first_day: Date, last_day: Date }

// With no `kind_id`, it's for every kind of request.
pub data StandIn { stand_in_id: Int, period: Period, kind_id: Int?, limit: Limit }

// The stand-ins are in order of preference.
pub data Person { limit: Limit, absences: List<Period> = [], stand_ins: List<StandIn> = [] }

// `people` has each current employee, by id. Someone who has left isn't among them, though they may
// still be named, or be on a line.
pub data Plans { people: Map<Int, Person> = Map(), escalations: Escalations = Map() }

pub data Purchase { author_id: Int, approver_id: Int?, kind_id: Int, amount: Amount }
pub Purchase is Row

// A chain lists people from someone on the request's line to the holder. `limit` is the smallest
// along it, and `passed_over` has those who come before its start on the line.
pub data Hold { holder_id: Int, limit: Limit, chain: List<Int>, passed_over: List<Int> = [] }

pub type Reason = no_approver | no_stand_in | over_limit | reaches_author | loops
pub Reason is Json
pub Reason is Row

// The chain goes as far as it can. If it loops or reaches the author, it ends with that person.
pub data DeadEnd { reason: Reason, chain: List<Int>, passed_over: List<Int> = [] }

pub type Route = held(Hold) | stuck(DeadEnd)

pub fn route(plans: Plans, day: Date, purchase: Purchase) -> Route {
  // The holder was reached by a real chain, and no limit along it is below the holder's.
  claim if result is :held(hold) {
    purchase.amount <= hold.limit
      and is_chain(plans, day, purchase, hold.limit, hold.chain)
      and hold.chain.last() == some(hold.holder_id)
  }

  // A request is only stuck if no chain at all could take it.
  claim if result is :stuck(_) {
    every chain: List<Int> { not is_chain(plans, day, purchase, purchase.amount, chain) }
  }

  // It climbs no further than it must.
  claim if result is :held(hold) {
    climbs_to(plans, purchase, hold.passed_over, hold.chain[0])
      and are_unable(plans, day, purchase, hold.passed_over)
  }

  // An exception's chain starts from the first person whose own limit covers it, if there's one.
  claim if result is :stuck(end) { starts_right(plans, purchase, end) }

  // Nobody gets to approve their own spending, or to choose who does.
  claim if result is :held(hold) {
    hold.holder_id != purchase.author_id
      and not hold.chain.has(purchase.author_id)
      and not hold.passed_over.has(purchase.author_id)
  }

  // Nobody goes over my head unless I escalate, or while I'm here and could approve it myself.
  claim if result is :held(hold) {
    (purchase.approver_id == some(hold.passed_over.first() else hold.chain[0]))
      and every id in hold.passed_over { is_passed_fairly(plans, day, purchase, id) }
  }

  // However the stand-ins are arranged, nothing waits on an empty desk, and nobody gains authority.
  claim if result is :held(hold) {
    plans.people.get(hold.holder_id) is some(holder)
      and not is_absent(holder, day)
      and purchase.amount <= holder.limit
      and plans.people.get(hold.chain[0]) is some(first)
      and purchase.amount <= first.limit
  }

  // If I've given a stand-in limits for this kind, nothing passes from me to them above them all.
  claim if result is :held(hold) {
    every i in 1..hold.chain.size {
      plans.people.get(hold.chain[i - 1]) is some(giver) and every given in giver.stand_ins {
        if given.stand_in_id == hold.chain[i]
            and given.kind_id == some(purchase.kind_id)
            and is_in_force(given, day) {
          any named in giver.stand_ins {
            named.stand_in_id == given.stand_in_id
              and named.kind_id == given.kind_id
              and is_in_force(named, day)
              and purchase.amount <= named.limit
          }
        }
      }
    }
  }

  line = lines.line_of(plans.escalations, purchase.author_id, purchase.approver_id)

  // Whoever led nowhere from lower down leads nowhere from higher up, so the searches share this.
  // However long the line is, they then cost about as much as one search of the whole office.
  var seen = Set<Int>()
  for at, start_id in line {
    // Everyone who has been seen leads nowhere, which is why the searches can share them.
    invariant every id in seen { is_exhausted(plans, day, purchase, seen, id) }

    // Nobody lower down could take it.
    invariant are_unable(plans, day, purchase, line[..at])

    if shortest_chain(plans, day, purchase, start_id, edit seen) is some(hold) {
      prove every i in 0..at { is_passed_fairly(plans, day, purchase, line[i]) } by {
        prove lines.up(plans.escalations, purchase.author_id, purchase.approver_id, i + 1)
          is not none
        prove not is_chain(plans, day, purchase, purchase.amount, [line[i]])
      }

      return :held(Hold { ..hold, passed_over: line[..at] })
    }
  }

  :stuck(why_stuck(plans, day, purchase, line))
}

// Returns the position of the first person on the line who works here, and whose own limit covers
// the amount.
pub fn first_with_authority(plans: Plans, line: [Int], amount: Amount) -> Int? {
  line.find_where(id => plans.people.get(id) is some(person) and amount <= person.limit)
}

fn Period.includes(self, day: Date) -> Bool { @first_day <= day <= @last_day }

pub fn Person.is_away(self, day: Date) -> Bool { @absences.any(absence => absence.includes(day)) }

fn StandIn.applies(self, day: Date, kind_id: Int) -> Bool {
  (@kind_id is none or @kind_id == some(kind_id)) and @period.includes(day)
}

// Says which of one person's entries may be used, on one day and for one kind. Every search asks
// this. `kind_stand_ins` has those whom they named for just this kind, once that's been needed.
type Handover {
  plans: read Plans,
  person: read Person,
  day: Date,
  kind_id: Int,
  kind_stand_ins: Set<Int>? = none,
}
  claim if @kind_stand_ins is some(ids) {
    every id: Int { ids.has(id) == has_kind_entry(@person, @day, @kind_id, id) }
  }

// Returns the most that this entry can carry, or none if it may not be used or can't carry
// `amount`. As a call, this slowed some searches by a tenth.
inline fn Handover.usable_limit(edit self, entry: StandIn, amount: Limit = 0) -> Limit? {
  claim result
    == if counts(@person, entry, @day, @kind_id)
        and @plans.people.get(entry.stand_in_id) is some(stand_in)
        and amount <= min(entry.limit, stand_in.limit) {
          some(min(entry.limit, stand_in.limit))
        } else {
          none
        }

  if not entry.applies(@day, @kind_id) { return none }
  limit = min(entry.limit, (try @plans.people.get(entry.stand_in_id)).limit)
  if limit < amount or @is_overridden(entry) { none } else { limit }
}

// An entry for every kind doesn't count if one for this kind names the same stand-in. Gathering
// those for everyone whom a search visits can double its time, so ask this last.
fn Handover.is_overridden(edit self, entry: StandIn) -> Bool {
  claim result
    == (entry.kind_id is none and has_kind_entry(@person, @day, @kind_id, entry.stand_in_id))

  if entry.kind_id is not none { return false }
  if @kind_stand_ins is none { @kind_stand_ins = @person.named_for_kind(@day, @kind_id) }
  @kind_stand_ins is some(ids) and ids.has(entry.stand_in_id)
}

fn Person.named_for_kind(self, day: Date, kind_id: Int) -> Set<Int> {
  claim every id: Int { result.has(id) == has_kind_entry(self, day, kind_id, id) }

  var ids = Set<Int>()
  for entry in @stand_ins {
    if entry.kind_id == some(kind_id) and entry.period.includes(day) { ids.add(entry.stand_in_id) }
  }

  ids
}

// ## Finding someone present

// Someone whom the search has reached. `from` is the position of the visit that led here, and the
// first visit has 0.
data Visit { person_id: Int, limit: Limit, from: Size }

// A breadth-first search, so of two people who could take the request, the one nearer the start
// does. A limit that's too low rules out a step whichever way it's reached, so one visit to each
// person is enough.
fn shortest_chain(
  plans: Plans,
  day: Date,
  purchase: Purchase,
  start_id: Int,
  edit seen: Set<Int>,
) -> Hold? {
  proved require is_on_line(plans, purchase, start_id), start_id != purchase.author_id
  proved require every id in seen { is_exhausted(plans, day, purchase, seen, id) }

  claim if result is some(hold) {
    purchase.amount <= hold.limit
      and is_chain(plans, day, purchase, hold.limit, hold.chain)
      and hold.chain[0] == start_id
      and hold.chain.last() == some(hold.holder_id)
  }

  claim if result is none {
    is_unable(plans, day, purchase, start_id)
      and every id in seen { is_exhausted(plans, day, purchase, seen, id) }
  }

  start = try plans.people.get(start_id)
  if start.limit < purchase.amount { return none }

  var visits: List<Visit> = [Visit { person_id: start_id, limit: start.limit, from: 0 }]
  seen.add(start_id)
  var at: Size = 0
  while at < visits.size {
    // Each visit was reached by a real path.
    invariant at <= visits.size and is_tree(plans, day, purchase, visits)

    // Any chain from the start begins among those who have been seen.
    invariant visits[0].person_id == start_id and seen.has(start_id)
    invariant every id in old seen { seen.has(id) }
    invariant every id in seen {
      (old seen).has(id) or any visit in visits { visit.person_id == id }
    }

    invariant every visit in visits[..at] {
      is_exhausted(plans, day, purchase, seen, visit.person_id)
    }

    Visit { person_id, limit, .. } = visits[at]
    person = plans.people.get(person_id) else panic("only current employees are visited")
    if not person.is_away(day) {
      proof path_carries(plans, day, purchase, visits, at, limit)
      return Hold { holder_id: person_id, limit, chain: chain_to(visits, at) }
    }

    var handover = Handover { plans, person, day, kind_id: purchase.kind_id }
    for tried, stand_in in person.stand_ins {
      invariant at < visits.size and is_tree(plans, day, purchase, visits)
      invariant visits[at].person_id == person_id and visits[at].limit == limit
      invariant visits[0].person_id == start_id and seen.has(start_id)
      invariant every id in old seen { seen.has(id) }
      invariant every id in seen {
        (old seen).has(id) or any visit in visits { visit.person_id == id }
      }

      invariant every visit in visits[..at] {
        is_exhausted(plans, day, purchase, seen, visit.person_id)
      }

      invariant every named in person.stand_ins[..tried] {
        if counts(person, named, day, purchase.kind_id)
            and purchase.amount <= named.limit
            and may_handle(plans, purchase, purchase.amount, named.stand_in_id) {
          seen.has(named.stand_in_id)
        }
      }

      // This is only for speed. Most of a long list is for other kinds or days, which is quicker to
      // see than who it names.
      if not stand_in.applies(day, purchase.kind_id) { continue }
      next_id = stand_in.stand_in_id
      if next_id == purchase.author_id or seen.has(next_id) { continue }
      allowed = handover.usable_limit(stand_in, purchase.amount) else continue

      seen.add(next_id)
      visits.push(Visit { person_id: next_id, limit: min(limit, allowed), from: at })
    }

    at += 1
  }

  prove every id in seen { is_exhausted(plans, day, purchase, seen, id) } by {
    if (old seen).has(id) { prove is_exhausted(plans, day, purchase, old seen, id) }
  }

  prove every chain: List<Int> {
    if is_chain(plans, day, purchase, purchase.amount, chain) { not seen.has(chain[0]) }
  } by {
    no_way_out(plans, day, purchase, seen, chain)
  }

  none
}

fn chain_to(visits: [Visit], end: Size) -> List<Int> {
  claim result == path_to(visits, end)
  proved require end < visits.size, every i in 1..visits.size { visits[i].from < i }

  var chain = List<Int>(), at = end
  while at > 0 {
    invariant at <= end and path_to(visits, at) + chain == path_to(visits, end)

    chain.insert(0, visits[at].person_id)
    at = visits[at].from
  }

  chain.insert(0, visits[0].person_id)
  chain
}

// ## Finding how much could get through

// The most that any chain could carry for this author and kind, whatever the purchase's amount, or
// 0 if there's no chain. It always goes on from whoever was reached with the highest limit.
pub fn highest_limit(plans: Plans, day: Date, purchase: Purchase) -> Limit {
  var reached = Heap<Reached>(), seen = Set.of([purchase.author_id])
  for start_id in lines.line_of(plans.escalations, purchase.author_id, purchase.approver_id) {
    start = plans.people.get(start_id) else continue  // They've left.
    reached.push(Reached { person_id: start_id, limit: start.limit }, is_higher)
  }

  while reached.pop(is_higher) is some(Reached { person_id, limit }) {
    if seen.has(person_id) { continue }
    seen.add(person_id)
    person = plans.people.get(person_id) else panic("only current employees are reached")
    if not person.is_away(day) { return limit }

    var handover = Handover { plans, person, day, kind_id: purchase.kind_id }
    for stand_in in person.stand_ins {
      // This line is only for speed.
      if not stand_in.applies(day, purchase.kind_id) or seen.has(stand_in.stand_in_id) { continue }
      allowed = handover.usable_limit(stand_in) else continue
      next = Reached { person_id: stand_in.stand_in_id, limit: min(limit, allowed) }
      reached.push(next, is_higher)
    }
  }

  0
}

data Reached { person_id: Int, limit: Limit }

fn is_higher(one: Reached, other: Reached) -> Bool { one.limit > other.limit }

// ## Saying why there's nobody

// Those lower on the line couldn't take the purchase whoever was away, so the cover that's missing
// is that of the first person who has the limit.
fn why_stuck(plans: Plans, day: Date, purchase: Purchase, line: [Int]) -> DeadEnd {
  proved require lines.begins_line(
    plans.escalations, purchase.author_id, purchase.approver_id, line,
  )
  proved require every id: Int { line.has(id) == is_on_line(plans, purchase, id) }
  claim starts_right(plans, purchase, result)

  at = first_with_authority(plans, line, purchase.amount) else return out_of_reach(plans, purchase)
  DeadEnd { ..dead_end(plans, day, purchase, line[at]), passed_over: line[..at] }
}

// Nobody on the line could take the purchase even if they were present, so it stops at its
// approver.
fn out_of_reach(plans: Plans, purchase: Purchase) -> DeadEnd {
  claim result.passed_over.is_empty()
  claim result.chain.first()
    == if purchase.approver_id is some(id) and plans.people.has(id) { some(id) } else { none }

  if purchase.approver_id is some(approver_id) and plans.people.has(approver_id) {
    reason: Reason = if approver_id == purchase.author_id { :reaches_author } else { :over_limit }
    return DeadEnd { reason, chain: [approver_id] }
  }

  DeadEnd { reason: :no_approver, chain: [] }
}

// `start_id` has the limit but is away, and no chain from them works. This follows each person's
// first usable choice to show where that ends.
fn dead_end(plans: Plans, day: Date, purchase: Purchase, start_id: Int) -> DeadEnd {
  claim result.passed_over.is_empty() and result.chain.first() == some(start_id)

  var chain: List<Int> = [start_id], seen = Set.of([start_id]), person_id = start_id
  loop {
    person = plans.people.get(person_id) else panic("only current employees are followed")
    match first_choice(plans, day, purchase, person) {
      :usable(next_id) => person_id = next_id
      :only_author => return DeadEnd {
        reason: :reaches_author,
        chain: chain + [purchase.author_id],
      }
      :too_low => return DeadEnd { reason: :over_limit, chain }
      :nobody => return DeadEnd { reason: :no_stand_in, chain }
    }

    chain.push(person_id)
    if seen.has(person_id) { return DeadEnd { reason: :loops, chain } }
    seen.add(person_id)
  }
}

type Choice = usable(Int) | only_author | too_low | nobody

fn first_choice(plans: Plans, day: Date, purchase: Purchase, person: Person) -> Choice {
  var choice = Choice.nobody
  var handover = Handover { plans, person, day, kind_id: purchase.kind_id }
  for stand_in in person.stand_ins {
    allowed = handover.usable_limit(stand_in) else continue
    if allowed < purchase.amount {
      if choice is :nobody { choice = :too_low }
    } else if stand_in.stand_in_id == purchase.author_id {
      choice = :only_author
    } else {
      return :usable(stand_in.stand_in_id)
    }
  }

  choice
}
