// How many absences, stand-in entries and open requests one employee may have.
import keys
import sql
import server/scenarios { Reply, day, move_clock }
import /src/main { with_rows }
import ./helpers { admin, decide, naming, period, purchase, signed_in, test_keys, travel }

with scenarios, Keys, keys.KeyChecks = test_keys()

// Ann (2) approves Eve's (4) requests, up to 1,000. Each one's token is their name.
const three_people: Sql = """
  insert into employee (name, role, spending_limit, approver_id, token_hash) values
    ('ann', 'employee', 1000, null, sha256('ann')), ('bo', 'employee', 1000, null, sha256('bo')),
    ('eve', 'employee', 0, 2, sha256('eve'));
  insert into kind (name) values ('travel')
  """

fn is_over_quota(reply: Reply) -> Bool {
  reply.status() == 409 and reply.text_at("code") == "over_quota"
}

test "with 400 absences, one can be moved, and another added only after a deletion" {
  rows: Sql = """
    {three_people};
    insert into absence (employee_id, first_day, last_day)
      select 2, '2027-03-10', '2027-03-11' from generate_series(1, 400)
    """
  with_rows(rows, () => {
    (ann, another) = (signed_in("ann"), period(20, 21).finish())
    expect is_over_quota(admin().post("/absences", period(20, 21).put("employee_id", 2).finish()))
    backwards = admin().post("/absences", period(21, 20).put("employee_id", 2).finish())
    expect backwards.status() == 400 and backwards.text_at("code") == "backwards"
    expect ann.put("/absences/1", another).status() == 200
    expect signed_in("bo").post("/absences", another).status() == 201

    expect ann.delete("/absences/2").status() == 204
    expect ann.post("/absences", another).status() == 201
    expect is_over_quota(ann.post("/absences", another))
  })
}

test "plans that are over don't count, unless one is moved to a day to come" {
  rows: Sql = """
    {three_people};
    insert into absence (employee_id, first_day, last_day)
      select 2, day, day from generate_series(0, 399) n, lateral (select date '2027-03-01' + n as day) d
      order by n;
    insert into stand_in (employee_id, stand_in_id, first_day, last_day, spending_limit)
      select 2, 3, first_day, last_day, 100 from absence
    """
  with_rows(rows, () => {
    ann = signed_in("ann")
    move_clock(day)
    for (path, body) in [("/absences", period(9, 9).finish()), ("/stand-ins", naming(3).finish())] {
      expect ann.get("{path}?limit=500").int_at("items.size") == 399
      expect ann.post(path, body).status() == 201
      expect is_over_quota(ann.post(path, body))
    }

    expect is_over_quota(ann.put("/absences/1", period(9, 9).finish()))
    expect ann.get("/absences?limit=500").int_at("items.size") == 400

    // Being named doesn't count toward Bo's own quota.
    expect signed_in("bo").post("/stand-ins", naming(2).finish()).status() == 201
  })
}

test "an exception counts among 1,000 open requests, until it's withdrawn" {
  rows: Sql = """
    {three_people};
    insert into request (author_id, kind_id, amount, description, status, chain, reason)
      values (4, 1, 5000, 'a flight', 'exception', array[2], 'over_limit');
    insert into request
      (author_id, kind_id, amount, description, status, holder_id, chain, chain_limit)
      select 4, 1, 5, 'a pen', 'waiting', 2, array[2], 1000 from generate_series(1, 999)
    """
  with_rows(rows, () => {
    (eve, another) = (signed_in("eve"), purchase(travel, 5))
    expect is_over_quota(eve.post("/requests", another))
    expect decide(eve, 1, "withdraw").status() == 200
    expect eve.post("/requests", another).status() == 201
    expect is_over_quota(eve.post("/requests", another))
  })
}
