// Calls that are made at the same time, in the orders that a simulation tries.
import keys
import sql
import tasks
import server/scenarios { Reply }
import /src/main { with_rows }
import ./helpers {
  admin, ask_for_token, decide, naming, period, place_of, purchase, signed_in, stored_places,
  test_keys, travel, with_token,
}
import ./offices { covered_office }

with scenarios, Keys, keys.KeyChecks = test_keys()

// A simulation tries only ten or twenty orders of these calls, so this runs one with the callers
// starting together, and one with each held back. A call takes about 100 ms of simulated time.
fn race<T: Owned>(count: Size, call: concurrent fn(Int) -> T) -> List<T> {
  held_back = each(0..=count)
  simulate(only: [], () => tasks.map_index(count, i => {
    if i == held_back { _ = tasks.sleep(40ms) }
    call(i)
  }))
}

// Each of these takes the request from Bo. The columns are what its caller is told, what Bo is told
// if he approves too late, and the request's status and chain then.
table Upset      | status: Int | refusal: Int | leaves: Str {
  ann_returns    | 204         | 404          | `waiting {2}`
  bo_is_unnamed  | 204         | 404          | `exception {2}`
  kind_is_capped | 201         | 404          | `exception {2}`
  bo_goes_away   | 201         | 403          | `exception {2,3}`
  limit_is_cut   | 200         | 404          | `exception {2}`
  bo_leaves      | 200         | 401          | `exception {2}`
}

fn Upset.send(self) -> Reply {
  match self {
    :ann_returns => signed_in("ann").delete("/absences/1")
    :bo_is_unnamed => signed_in("ann").delete("/stand-ins/1")
    :kind_is_capped => signed_in("ann").post("/stand-ins", naming(3, 99, kind_id: 1).finish())
    :bo_goes_away => signed_in("bo").post("/absences", period(1, 1).finish())
    :limit_is_cut => admin().patch("/employees/3", `{"spending_limit":99.99}`)
    :bo_leaves => admin().patch("/employees/3", `{"has_left":true}`)
  }
}

test "an approval races with a change of plans or limits" {
  set_time_limit(5m)
  upset = each(Upset.all)
  with_rows(covered_office, () => {
    statuses = race(2, i => {
      if i == 0 { decide(signed_in("bo"), 1, "approve").status() } else { upset.send().status() }
    })

    expect statuses[1] == upset.status
    if statuses[0] == 200 {
      expect stored_places() == [`approved {2,3}`]
    } else {
      expect statuses[0] == upset.refusal and stored_places() == [upset.leaves]
    }
  })
}

test "a new request races with a change of plans or limits" {
  set_time_limit(5m)
  upset = each(Upset.all)
  with_rows(covered_office, () => {
    statuses = race(2, i => {
      if i == 0 {
        signed_in("eve").post("/requests", purchase(travel, 100)).status()
      } else {
        upset.send().status()
      }
    })

    expect statuses == [201, upset.status] and stored_places() == [upset.leaves, upset.leaves]
  })
}

test "when a holder, an author and a returning approver act at once, one decision stands" {
  with_rows(covered_office, () => {
    statuses = race(3, i => match i {
      0 => decide(signed_in("bo"), 1, "approve").status()
      1 => decide(signed_in("eve"), 1, "withdraw").status()
      else => Upset.ann_returns.send().status()
    })

    expect statuses[2] == 204
    if statuses[0] == 200 {
      expect statuses[1] == 409 and place_of(1) == "approved"
    } else {
      expect statuses[0] is 404 | 409 and statuses[1] == 200 and place_of(1) == "withdrawn"
    }
  })
}

test "requests made while two people go away all end with the one who is left" {
  rows: Sql = """
    insert into employee (name, role, spending_limit, approver_id, token_hash) values
      ('ann', 'employee', 1000, null, sha256('ann')), ('bo', 'employee', 1000, null, sha256('bo')),
      ('cy', 'employee', 1000, null, sha256('cy')), ('eve', 'employee', 0, 2, sha256('eve'));
    insert into kind (name) values ('travel');
    insert into stand_in (employee_id, stand_in_id, first_day, last_day, spending_limit)
      values (2, 3, '2027-03-01', '2027-03-01', 1000), (3, 4, '2027-03-01', '2027-03-01', 1000)
    """
  with_rows(rows, () => {
    replies = race(5, i => match i {
      1 => signed_in("ann").post("/absences", period(1, 5).finish())
      3 => signed_in("bo").post("/absences", period(1, 5).finish())
      else => signed_in("eve").post("/requests", purchase(travel, 100))
    })

    expect replies.all(reply => reply.status() == 201)
    expect signed_in("cy").get("/inbox").int_at("items.size") == 3
  })
}

// The thief gets 403 if they sign in first, and otherwise 401.
test "a stolen token can't renew itself while the admin replaces it" {
  rows: Sql = """
    insert into employee (name, role, spending_limit, token_hash)
      values ('meg', 'manager', 0, sha256('meg'))
    """
  with_rows(rows, () => {
    replies = race(2, i => {
      caller = if i == 0 { admin() } else { signed_in("meg") }
      ask_for_token(caller, 2)
    })

    expect replies[1].status() is 401 | 403
    expect with_token("the real meg", replies[0].text_at("token")).get("/me").status() == 200
  })
}

test "a token that's made while its owner is dismissed doesn't work when they return" {
  with_rows(covered_office, () => {
    replies = race(2, i => if i == 0 { ask_for_token(admin(), 3) } else { Upset.bo_leaves.send() })
    expect replies[1].status() == 200
    expect admin().patch("/employees/3", `{"has_left":false}`).status() == 200
    expect signed_in("bo").get("/me").status() == 401
    if replies[0].status() == 201 {
      expect with_token("bo again", replies[0].text_at("token")).get("/me").status() == 401
    } else {
      expect replies[0].status() == 409
    }
  })
}

test "an approval up the line races with a change that brings the request back down" {
  set_time_limit(5m)
  rows: Sql = """
    insert into employee (name, role, spending_limit, approver_id, escalates, token_hash) values
      ('dee', 'employee', 1000, null, false, sha256('dee')), ('ann', 'employee', 10, 2, true, null),
      ('eve', 'employee', 0, 3, false, null);
    insert into kind (name) values ('travel');
    insert into request
      (author_id, kind_id, amount, description, status, holder_id, chain, chain_limit, passed_over)
      values (4, 1, 100, 'a ticket', 'waiting', 2, array[2], 1000, array[3])
    """
  (patch, leaves) =
    each((`{"escalates":false}`, `exception {3}`), (`{"spending_limit":100}`, `waiting {3}`))
  with_rows(rows, () => {
    replies = race(2, i => {
      if i == 0 {
        decide(signed_in("dee"), 1, "approve")
      } else {
        admin().patch("/employees/3", patch)
      }
    })

    expect replies[1].status() == 200
    if replies[0].status() == 200 {
      expect stored_places() == [`approved {2}`]
    } else {
      expect replies[0].status() == 404 and stored_places() == [leaves]
    }
  })
}
