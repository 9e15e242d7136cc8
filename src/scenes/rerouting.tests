// How open requests move as plans and days change.
import keys
import server/scenarios { becomes_true, consistently, day, kill, move_clock, start, wait }
import ./helpers { admin, assign, change, decide, period, place_of, route_of, test_keys, travel }
import ./offices { Team, with_firm, with_team }

with scenarios, Keys, keys.KeyChecks = test_keys()

// ## Changes of plans

test "a waiting request moves with each change of plans" {
  with_team(team => {
    Team { ann, bo, cy, eve } = team
    id = eve.asks(travel)
    expect place_of(id) == "ann"
    ann_is_away = ann.goes_away()
    expect place_of(id) == "no_stand_in"
    _ = ann.names(bo)
    expect place_of(id) == "bo"
    _ = bo.names(ann)
    bo_is_away = bo.goes_away()
    expect place_of(id) == "loops"
    way_out = bo.names(cy)
    expect place_of(id) == "cy"
    expect bo.client.delete("/stand-ins/{way_out}").status() == 204
    expect place_of(id) == "loops"
    expect bo.client.put("/absences/{bo_is_away}", period(2, 5).finish()).status() == 200
    expect place_of(id) == "bo"
    expect ann.client.delete("/absences/{ann_is_away}").status() == 204
    expect place_of(id) == "ann"
  })
}

test "a waiting request moves when a limit or an approver changes, or its holder leaves" {
  with_team(team => {
    Team { ann, bo, eve, .. } = team
    id = eve.asks(travel, 100)
    expect change(ann, `{"spending_limit":99.99}`).status() == 200 and place_of(id) == "over_limit"
    expect change(eve, `{"approver_id":3}`).status() == 200 and place_of(id) == "bo"
    expect change(bo, `{"has_left":true}`).status() == 200 and place_of(id) == "no_approver"
  })
}

// ## A new day

test "a waiting request moves at midnight, as an absence begins and ends" {
  with_team(team => {
    Team { ann, bo, eve, .. } = team
    _ = (ann.goes_away(2, 2), ann.names(bo))
    id = eve.asks(travel)
    move_clock(14h + 58m)
    expect consistently(20s, () => place_of(id) == "ann")
    move_clock(2m)
    expect becomes_true(15s, () => place_of(id) == "bo")
    move_clock(day)
    expect becomes_true(15s, () => place_of(id) == "ann")
  })
}

test "a server that was off at midnight catches up before it answers" {
  with_team(team => {
    Team { ann, bo, eve, .. } = team
    _ = (ann.goes_away(3, 4), ann.names(bo))
    id = eve.asks(travel)
    kill()
    wait(day * 2)
    start([])
    expect place_of(id) == "bo"
  })
}

test "a day begins by the office's clocks" {
  with_team(team => {
    Team { ann, bo, eve, .. } = team
    _ = (ann.goes_away(2, 2), ann.names(bo))
    id = eve.asks(travel)
    kill()
    start(["TZ=JST-9"])
    expect place_of(id) == "ann"
    move_clock(6h)
    expect becomes_true(15s, () => place_of(id) == "bo")
  })
}

test "a request climbs at midnight, and comes back down a day later" {
  with_firm(firm => {
    _ = firm.ann.goes_away(2, 2)
    id = firm.eve.asks(travel, 50)
    move_clock(day)
    expect becomes_true(15s, () => route_of(id) == "dee [dee] 25000.00 past [ann]")
    move_clock(day)
    expect decide(firm.dee.client, id, "approve").status() == 404
    expect becomes_true(15s, () => route_of(id) == "ann [ann] 5000.00 past []")
  })
}

// ## Clocks that disagree

// Lets the second of March begin, and then sets the clock back to before midnight. That's also what
// a second copy sees, if its clock is behind the first's.
fn fall_behind_midnight(lag: Duration) {
  move_clock(15h)
  wait(15s)
  move_clock(0s - lag)
}

test "a change of plans on a slow clock doesn't leave a request with someone who is away" {
  with_team(team => {
    Team { ann, bo, cy, eve } = team
    _ = (ann.goes_away(2, 2), ann.names(bo))
    id = eve.asks(travel)
    fall_behind_midnight(1m)
    _ = cy.goes_away(9, 9)
    wait(1m)
    expect becomes_true(15s, () => place_of(id) == "bo")
  })
}

// Each way in which an open request's place is saved.
type Placing = new_request | assignment | change_of_plans | restart

test "whatever placed a request by yesterday's plans, it then moves by today's" {
  (placing, lag) = (each(Placing.all), each(1m, 2h))

  // Ann's absence either begins or ends at midnight.
  (away_on, yesterdays, todays) = each((2, "ann", "bo"), (1, "bo", "ann"))
  with_team(team => {
    Team { ann, bo, cy, eve } = team
    _ = (ann.goes_away(away_on, away_on), ann.names(bo))
    var id = if placing is :assignment { cy.asks(travel) } else { eve.asks(travel) }
    fall_behind_midnight(lag)
    match placing {
      :new_request => id = eve.asks(travel)
      :assignment => _ = assign(admin(), id, ann.id)
      :change_of_plans => _ = cy.goes_away(9, 9)
      :restart => {
        kill()
        start([])
      }
    }

    expect place_of(id) == yesterdays
    move_clock(lag)
    expect becomes_true(25s, () => place_of(id) == todays)
  })
}
