// A plain model of the office, for scenes/against_model.tests to compare the server with. It's
// written from the spec, README.md and NOTES.md, and calls none of the server's code. It tries
// every chain. Days are days of March, and money is in whole units.

pub data Employee {
  limit: Int,
  approver: Int?,
  is_manager: Bool,
  escalates: Bool = false,
  has_left: Bool = false,
}

pub data Absence { id: Int, who: Int, first: Int, last: Int }
pub data StandIn { id: Int, who: Int, to: Int, first: Int, last: Int, kind: Int?, limit: Int }

pub data Place {
  status: Text,
  holder: Int? = none,
  chain: List<Int>,
  limit: Int? = none,
  reason: Text? = none,
  passed_over: List<Int> = [],
}

pub data Request {
  id: Int,
  author: Int,
  kind: Int,
  amount: Int,
  assigned: Int? = none,
  closed_by: Int? = none,
  last_place: Place? = none,  // Once it's closed
}

pub data Model {
  staff: Map<Int, Employee> = Map(),
  absences: List<Absence> = [],
  stand_ins: List<StandIn> = [],
  requests: List<Request> = [],
  today: Int = 1,
}

// ## Where a request is

pub fn Model.place(self, request: Request) -> Place {
  copy request.last_place else @place_on(request, @today)
}

pub fn Model.place_on(self, request: Request, day: Int) -> Place {
  line = @line(request)
  for at, who in line {
    if @staff[who].has_left { continue }
    chains = @chains(request, who, day)
    best = chains.min_by(chain => (chain.people.size, copy chain.ranks)) else continue
    return Place {
      status: "waiting",
      holder: best.people.last(),
      chain: best.people,
      limit: best.limit,
      passed_over: line[..at],
    }
  }

  if line.is_empty() { return exception("no_approver", []) }
  at = line.find_where(who => @covers(who, request)) else 0
  if @staff[line[at]].has_left { return exception("no_approver", []) }
  Place { ..@dead_end(request, line[at], day), passed_over: line[..at] }
}

// Someone on its line could take the request, and so it's only stuck because of who is away.
pub fn Model.is_uncovered(self, request: Request, day: Int) -> Bool {
  @is_within_a_limit(request) and @place_on(request, day).status == "exception"
}

pub fn Model.is_within_a_limit(self, request: Request) -> Bool {
  @line(request).any(who => @covers(who, request))
}

pub fn Model.is_on_line(self, who: Int, request: Request) -> Bool { @line(request).has(who) }

// The current employees who would have this person on the line of a new request.
pub fn Model.people_of(self, who: Int) -> List<Int> {
  @staff.keys().filter(author => {
    not @staff[author].has_left and @is_on_line(who, Request { id: 0, author, kind: 1, amount: 1 })
  })
}

fn Model.covers(self, who: Int, request: Request) -> Bool {
  not @staff[who].has_left and request.amount <= @staff[who].limit
}

fn Model.line(self, request: Request) -> List<Int> {
  var who = request.assigned else @staff[request.author].approver else return []
  var line = List<Int>()
  while who != request.author and not line.has(who) {
    line.push(who)
    if not @staff[who].escalates { break }
    who = @staff[who].approver else break
  }

  line
}

fn Model.is_away(self, who: Int, day: Int) -> Bool {
  @absences.any(absence => absence.who == who and absence.first <= day <= absence.last)
}

// An entry for one kind is preferred, then the lower limit, and then the newer.
fn StandIn.rank(self) -> List<Int> {
  [if @kind is none { 1 } else { 0 }, @limit, -@id]
}

// The entries by which someone could pass on a request of this kind, whatever its amount.
fn Model.entries(self, who: Int, kind: Int, day: Int) -> List<StandIn> {
  fitting = @stand_ins.filter(named => {
    named.who == who
      and named.first <= day <= named.last
      and (named.kind else kind) == kind
      and not @staff[named.to].has_left
  })

  // With an entry for a stand-in and this kind, every-kind entries for that stand-in don't count.
  fitting.filter(named => {
    named.kind is not none or fitting.all(other => other.to != named.to or other.kind is none)
  })
}

fn Model.limit_of(self, named: StandIn) -> Int { min(named.limit, @staff[named.to].limit) }

data Chain { people: List<Int>, limit: Int, ranks: List<List<Int>> }

// Every chain that could take the request on that day.
fn Model.chains(self, request: Request, approver: Int, day: Int) -> List<Chain> {
  var pending: List<Chain> = [
    Chain { people: [approver], limit: @staff[approver].limit, ranks: [] },
  ]
  var found = List<Chain>()
  while pending.pop() is some(chain) {
    if chain.limit < request.amount or chain.people.has(request.author) { continue }
    end = chain.people[chain.people.size - 1]
    if not @is_away(end, day) {
      found.push(chain)
      continue
    }

    for named in @entries(end, request.kind, day) {
      if chain.people.has(named.to) { continue }
      pending.push(Chain {
        people: chain.people + [named.to],
        limit: min(chain.limit, @limit_of(named)),
        ranks: chain.ranks + [named.rank()],
      })
    }
  }

  found
}

fn exception(reason: Str, chain: List<Int>) -> Place {
  Place { status: "exception", chain, reason }
}

// Where each person's first usable choice leads.
fn Model.dead_end(self, request: Request, approver: Int, day: Int) -> Place {
  var chain: List<Int> = [approver]
  if @staff[approver].limit < request.amount { return exception("over_limit", chain) }
  while Set.of(chain).size == chain.size {
    entries = @entries(chain[chain.size - 1], request.kind, day)
    if entries.is_empty() { return exception("no_stand_in", chain) }
    high_enough = entries.filter(named => @limit_of(named) >= request.amount)
    if high_enough.is_empty() { return exception("over_limit", chain) }
    usable = high_enough.filter(named => named.to != request.author)
    choice = usable.min_by(named => named.rank())
      else return exception("reaches_author", chain + [request.author])
    chain.push(choice.to)
  }

  exception("loops", chain)
}

// ## Acting on a request
// These return the HTTP status that the server should answer with.

pub fn Model.may_see(self, who: Int, request: Request) -> Bool {
  place = @place(request)
  @staff[who].is_manager or request.author == who or (place.passed_over + place.chain).has(who)
}

pub fn Model.decide(edit self, who: Int, at: Int, decision: Str) -> Int {
  request = copy @requests[at]
  place = @place(request)
  if @staff[who].has_left { return 401 }
  if not @may_see(who, request) { return 404 }
  if request.closed_by is not none { return 409 }

  is_holder = place.holder == some(who)
  (may, status) = match decision {
    "approve" => (is_holder, "approved")
    "reject" => (is_holder or (place.holder is none and @staff[who].is_manager), "rejected")
    else => (request.author == who, "withdrawn")
  }

  if not may { return 403 }
  @requests[at].closed_by = who
  @requests[at].last_place = Place {
    status,
    chain: place.chain,
    limit: place.limit,
    passed_over: place.passed_over,
  }

  200
}

pub fn Model.assign(edit self, who: Int, at: Int, approver: Int) -> Int {
  request = copy @requests[at]
  if @staff[who].has_left { return 401 }
  if not @staff[who].is_manager or request.author == who { return 403 }
  if @place(request).status != "exception" { return 409 }
  if @staff[approver].has_left or approver == request.author { return 400 }
  if @place(Request { ..request, assigned: approver }).holder is none { return 409 }
  @requests[at].assigned = approver
  200
}
