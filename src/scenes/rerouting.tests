// How open requests move as plans and days change.
import json
import keys
import sql
import server/scenarios { becomes_true, consistently, day, kill, move_clock, start, wait }
import /src/main { with_rows }
import ./helpers {
  admin, assign, change, decide, period, place_of, purchase, route_of, signed_in, test_keys, travel,
}
import ./offices { Team, with_firm, with_team }

with scenarios, Keys, keys.KeyChecks = test_keys()

// ## Changes of plans

test "a waiting request moves with each change of plans" {
  with_team(team => {
    Team { ann, bo, cy, eve } = team
    id = eve.asks(travel)
    expect place_of(id) == "ann"
    ann_is_away = ann.goes_away()
    expect place_of(id) == "no_stand_in"
    _ = ann.names(bo)
    expect place_of(id) == "bo"
    _ = bo.names(ann)
    bo_is_away = bo.goes_away()
    expect place_of(id) == "loops"
    way_out = bo.names(cy)
    expect place_of(id) == "cy"
    expect bo.client.delete("/stand-ins/{way_out}").status() == 204
    expect place_of(id) == "loops"
    expect bo.client.put("/absences/{bo_is_away}", period(2, 5).finish()).status() == 200
    expect place_of(id) == "bo"
    expect ann.client.delete("/absences/{ann_is_away}").status() == 204
    expect place_of(id) == "ann"
  })
}

test "a waiting request moves when a limit or an approver changes, or its holder leaves" {
  with_team(team => {
    Team { ann, bo, eve, .. } = team
    id = eve.asks(travel, 100)
    expect change(ann, `{"spending_limit":99.99}`).status() == 200 and place_of(id) == "over_limit"
    expect change(eve, `{"approver_id":3}`).status() == 200 and place_of(id) == "bo"
    expect change(bo, `{"has_left":true}`).status() == 200 and place_of(id) == "no_approver"
  })
}

// The row's ids are 2 to 52. Rerouting reads a chain of over 50 people apart from the others.
test "requests move back and forth between chains of 51, 50 and 49 people" {
  rows: Sql = """
    insert into employee (name, role, spending_limit, token_hash)
      select 'person ' || n, 'employee', 1000, sha256(('person ' || n)::bytea)
      from generate_series(1, 51) n;
    insert into employee (name, role, spending_limit, approver_id, token_hash) values
      ('eve', 'employee', 0, 2, sha256('eve')), ('gil', 'employee', 0, 3, sha256('gil'));
    insert into kind (name) values ('travel');
    insert into absence (employee_id, first_day, last_day)
      select id, '2027-03-01', '2027-03-01' from generate_series(2, 51) id;
    insert into stand_in (employee_id, stand_in_id, first_day, last_day, spending_limit)
      select employee_id, employee_id + 1, first_day, last_day, 1000 from absence
    """
  with_rows(rows, () => {
    for author in ["eve", "gil"] { _ = signed_in(author).post("/requests", purchase(travel, 5)) }
    expect_both_with(52)
    fiftieth = signed_in("person 50")
    expect fiftieth.delete("/absences/50").status() == 204
    expect_both_with(51)
    expect fiftieth.post("/absences", period(1, 1).finish()).status() == 201
    expect_both_with(52)
  })
}

// Each of the two chains has everyone in the row from its approver to this holder.
fn expect_both_with(holder_id: Int) {
  for (request_id, approver_id) in [(1, 2), (2, 3)] {
    request = admin().get("/requests/{request_id}")
    chain = List.filled_by(holder_id - approver_id + 1, at => approver_id + at)
    expect request.int_at("place.holder_id") == holder_id
    expect request.json_at("place.chain") == json.encode(chain)
  }
}

// ## A new day

test "a waiting request moves at midnight, as an absence begins and ends" {
  with_team(team => {
    Team { ann, bo, eve, .. } = team
    _ = (ann.goes_away(2, 2), ann.names(bo))
    id = eve.asks(travel)
    move_clock(14h + 58m)
    expect consistently(20s, () => place_of(id) == "ann")
    move_clock(2m)
    expect becomes_true(15s, () => place_of(id) == "bo")
    move_clock(day)
    expect becomes_true(15s, () => place_of(id) == "ann")
  })
}

test "a server that was off at midnight catches up before it answers" {
  with_team(team => {
    Team { ann, bo, eve, .. } = team
    _ = (ann.goes_away(3, 4), ann.names(bo))
    id = eve.asks(travel)
    kill()
    wait(day * 2)
    start([])
    expect place_of(id) == "bo"
  })
}

test "a day begins by the office's clocks" {
  with_team(team => {
    Team { ann, bo, eve, .. } = team
    _ = (ann.goes_away(2, 2), ann.names(bo))
    id = eve.asks(travel)
    kill()
    start(["TZ=JST-9"])
    expect place_of(id) == "ann"
    move_clock(6h)
    expect becomes_true(15s, () => place_of(id) == "bo")
  })
}

test "a request climbs at midnight, and comes back down a day later" {
  with_firm(firm => {
    _ = firm.ann.goes_away(2, 2)
    id = firm.eve.asks(travel, 50)
    move_clock(day)
    expect becomes_true(15s, () => route_of(id) == "dee [dee] 25000.00 past [ann]")
    move_clock(day)
    expect decide(firm.dee.client, id, "approve").status() == 404
    expect becomes_true(15s, () => route_of(id) == "ann [ann] 5000.00 past []")
  })
}

// ## Clocks that disagree

// Lets the second of March begin, and then sets the clock back to before midnight. That's also what
// a second copy sees, if its clock is behind the first's.
fn fall_behind_midnight(lag: Duration) {
  move_clock(15h)
  wait(15s)
  move_clock(0s - lag)
}

test "a change of plans on a slow clock doesn't leave a request with someone who is away" {
  with_team(team => {
    Team { ann, bo, cy, eve } = team
    _ = (ann.goes_away(2, 2), ann.names(bo))
    id = eve.asks(travel)
    fall_behind_midnight(1m)
    _ = cy.goes_away(9, 9)
    wait(1m)
    expect becomes_true(15s, () => place_of(id) == "bo")
  })
}

// Each way in which an open request's place is saved.
type Placing = new_request | assignment | change_of_plans | restart

test "whatever placed a request by yesterday's plans, it then moves by today's" {
  (placing, lag) = (each(Placing.all), each(1m, 2h))

  // Ann's absence either begins or ends at midnight.
  (away_on, yesterdays, todays) = each((2, "ann", "bo"), (1, "bo", "ann"))
  with_team(team => {
    Team { ann, bo, cy, eve } = team
    _ = (ann.goes_away(away_on, away_on), ann.names(bo))
    var id = if placing is :assignment { cy.asks(travel) } else { eve.asks(travel) }
    fall_behind_midnight(lag)
    match placing {
      :new_request => id = eve.asks(travel)
      :assignment => _ = assign(admin(), id, ann.id)
      :change_of_plans => _ = cy.goes_away(9, 9)
      :restart => {
        kill()
        start([])
      }
    }

    expect place_of(id) == yesterdays
    move_clock(lag)
    expect becomes_true(25s, () => place_of(id) == todays)
  })
}
