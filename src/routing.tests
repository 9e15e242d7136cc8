const author = 9
const travel = 1
const software = 2

fn march(day: Int) -> Date { Date.of(2027, 3, day) else panic("that's a day in March") }

fn days(first: Int, last: Int) -> Period {
  Period { first_day: march(first), last_day: march(last) }
}

fn names(stand_in_id: Int, limit: Limit = 1000, kind_id: Int? = none) -> StandIn {
  StandIn { stand_in_id, period: days(1, 31), kind_id, limit }
}

fn present(limit: Limit = 1000) -> Person { Person { limit } }

fn away(stand_ins: List<StandIn>, limit: Limit = 1000) -> Person {
  Person { limit, absences: [days(10, 20)], stand_ins }
}

// The people's ids count from 1, and the first is the approver. Each pair in `escalating` is
// someone who escalates, and their approver.
fn route_among(
  people: [Person],
  amount: Amount = 100,
  day: Int = 15,
  author_id: Int = author,
  escalating: [(Int, Int)] = [],
) -> Route {
  var plans = Plans { escalations: Map.of_pairs(escalating) }
  for at, person in people { plans.people[at + 1] = person }
  route(plans, march(day), Purchase { author_id, approver_id: 1, kind_id: travel, amount })
}

fn held(chain: List<Int>, limit: Limit = 1000, passed_over: List<Int> = []) -> Route {
  :held(Hold { holder_id: chain[chain.size - 1], limit, chain, passed_over })
}

fn stuck(reason: Reason, chain: List<Int>, passed_over: List<Int> = []) -> Route {
  :stuck(DeadEnd { reason, chain, passed_over })
}

test "an absence includes its first and last days, and a stand-in only acts during it" {
  people = [away([names(2)]), present()]
  expect route_among(people, day: each(9, 21)) == held([1])
  expect route_among(people, day: each(10, 20)) == held([1, 2])
}

test "a stand-in acts only on their days, and for their kind" {
  people = [away([StandIn { ..names(2), period: days(12, 14) }]), present()]
  expect route_among(people, day: each(12, 14)) == held([1, 2])
  expect route_among(people, day: each(11, 15)) == stuck(:no_stand_in, [1])
  expect route_among([away([names(2, kind_id: travel)]), present()]) == held([1, 2])
  expect route_among([away([names(2, kind_id: software)]), present()]) == stuck(:no_stand_in, [1])
}

test "a limit for one kind binds, wherever it is among the entries" {
  var entries: List<StandIn> = [names(2, 1000), names(2, 900), names(2, 1, software)]
  entries.insert(each(0..=3), names(2, 100, travel))
  expect route_among([away(entries), present()], 100) == held([1, 2], 100)
  expect route_among([away(entries), present()], 100.01) == stuck(:over_limit, [1])
}

test "a limit for one kind binds from its first day to its last" {
  people = [away([StandIn { ..names(2, 10, travel), period: days(12, 14) }, names(2)]), present()]
  expect route_among(people, day: each(12, 14)) == stuck(:over_limit, [1])
  expect route_among(people, day: each(11, 15)) == held([1, 2])
}

test "an entry that doesn't count leads neither to a loop nor to the author" {
  bound: List<StandIn> = [names(2, 10, travel), names(2)]
  expect route_among([away(bound), away([names(1)])]) == stuck(:over_limit, [1])
  expect route_among([away(bound), present()], author_id: 2) == stuck(:over_limit, [1])
}

test "the smallest limit is carried, wherever it is on the chain" {
  var limits: List<Limit> = [1000, 900, 800, 700, 600]
  limits[each(0..5)] = 300
  people = [
    away([names(2, limits[0])], limits[1]),
    away([names(3, limits[2])], limits[3]),
    present(limits[4]),
  ]
  expect route_among(people, 300) == held([1, 2, 3], 300)
  expect route_among(people, 300.01) is :stuck(DeadEnd { reason: :over_limit, .. })
}

test "the amount chooses between stand-ins" {
  people = [away([names(2, 50), names(3, 500)]), present(), present()]
  expect route_among(people, 50) == held([1, 2], 50)
  expect route_among(people, 50.01) == held([1, 3], 500)
}

test "a second choice who is present comes before the first choice's stand-in" {
  people = [away([names(2), names(3)]), away([names(4)]), present(), present()]
  expect route_among(people) == held([1, 3])
}

test "a loop is reported, unless there's a way out of it" {
  expect route_among([away([names(2)]), away([names(3)]), away([names(2)])])
    == stuck(:loops, [1, 2, 3, 2])
  expect route_among([away([names(2)]), away([names(1), names(3)]), present()]) == held([1, 2, 3])
}

test "a chain neither ends at the author nor passes through them" {
  expect route_among([present()], author_id: 1) == stuck(:reaches_author, [1])
  second = each(present(), away([names(3)]))
  expect route_among([away([names(2)]), second, present()], author_id: 2)
    == stuck(:reaches_author, [1, 2])
  expect route_among([away([names(2), names(3)]), second, present()], author_id: 2) == held([1, 3])
}

test "someone who has left takes nothing" {
  expect route_among([]) == stuck(:no_approver, [])
  expect route_among([away([names(2)])]) == stuck(:no_stand_in, [1])
}

test "an approver's stand-ins come before the next person up, however long their chain" {
  people = [away([names(3)]), present(), away([names(4, 100)]), present()]
  expect route_among(people, 100, escalating: [(1, 2)]) == held([1, 3, 4], 100)
  expect route_among(people, 100.01, escalating: [(1, 2)]) == held([2], passed_over: [1])
}

test "a chain from up the line keeps only its own limits, even to a stand-in of someone lower" {
  people = [away([names(3, 10)], 200), away([names(1), names(3)]), present()]
  expect route_among(people, each(100, 300), escalating: [(1, 2)]) == held([2, 3], passed_over: [1])
}

test "a stand-in who escalates doesn't take the request up their own line" {
  people = [away([names(2)]), away([]), present()]
  expect route_among(people, escalating: [(2, 3)]) == stuck(:no_stand_in, [1, 2])
}

test "the line goes on past someone whom a lower chain has already tried" {
  people = [away([names(2)]), away([names(1)]), present()]
  expect route_among(people, escalating: [(1, 2), (2, 3)]) == held([3], passed_over: [1, 2])
}

test "an exception starts from the first person with the limit, or else from the approver" {
  people = [present(10), away([names(3)], 100), away([names(2)])]
  escalating = [(1, 7), (7, 2), (2, 3)]  // 7 has left.
  expect route_among(people, 100, escalating: escalating) == stuck(:loops, [2, 3, 2], [1, 7])
  expect route_among(people, 101, escalating: escalating) == stuck(:over_limit, [3], [1, 7, 2])
  expect route_among(people, 1001, escalating: escalating) == stuck(:over_limit, [1])
  expect route_among([], escalating: escalating) == stuck(:no_approver, [])
}
