// Starts today's server on the tables and rows that an older build left.
import keys
import sql
import server/db { Schema }
import server/scenarios
import /src/database
import /src/main { with_database, with_rows }
import ./helpers { admin, decide, route_of, signed_in, test_keys }
import ./offices { covered_office }

with scenarios, Keys, keys.KeyChecks = test_keys()

// Each build had this many of the migrations in src/database.stet.
table OldBuild       | step_count: Size {
  // Its requests had no `routed_on`, so the database didn't check their holders or chains.
  before_routing_day | 13

  // A limit for one kind didn't bind, and someone who left kept their token.
  before_kind_limits | 21

  // Nobody escalated.
  before_climbing    | 24
}

fn with_upgrade(build: OldBuild, inserts: [Sql], scene: fn()) {
  with_database(database.Migrations.steps[..build.step_count], inserts, scene)
}

test "a database from before the rules on holders and chains is upgraded, and its requests can still be approved" {
  with_upgrade(:before_routing_day, [covered_office], () => {
    expect decide(signed_in("bo"), 1, "approve").json_at("place.chain") == "[2,3]"
  })
}

test "an upgrade ends the tokens of those who have already left" {
  rows: Sql = """
    insert into employee (name, role, spending_limit, has_left, token_hash) values
      ('bo', 'employee', 2000, true, sha256('bo')), ('cy', 'employee', 3000, false, sha256('cy'))
    """
  with_upgrade(:before_kind_limits, [rows], () => {
    expect admin().patch("/employees/2", `{"has_left":false}`).status() == 200
    expect signed_in("bo").get("/me").status() == 401 and signed_in("cy").get("/me").status() == 200
  })
}

test "an upgrade moves the open requests that are over a limit for one kind, and no closed one" {
  rows: Sql = """
    insert into stand_in (employee_id, stand_in_id, first_day, last_day, kind_id, spending_limit)
      values (2, 3, '2027-03-01', '2027-03-01', 1, 99.99);
    insert into request (author_id, kind_id, amount, description, status, holder_id, chain, chain_limit)
      values (4, 1, 100, 'another ticket', 'waiting', 3, array[2, 3], 300);
    update request set routed_on = '2027-03-01';
    update request set status = 'approved', closed_by = 3, holder_id = null where id = 2
    """
  with_upgrade(:before_kind_limits, [covered_office, rows], () => {
    expect route_of(1) == "over_limit [ann] null past []"
      and route_of(2) == "approved [ann bo] 300.00 past []"
  })
}

test "an upgrade leaves requests where they were, until a manager lets them climb" {
  rows: Sql = """
    insert into employee (name, role, spending_limit, approver_id, token_hash) values
      ('dee', 'employee', 25000, null, sha256('dee')), ('ann', 'employee', 5000, 2, sha256('ann')),
      ('eve', 'employee', 0, 3, sha256('eve'));
    insert into kind (name) values ('travel');
    insert into request
      (author_id, kind_id, amount, description, status, holder_id, chain, chain_limit, reason, routed_on)
      values (4, 1, 50, 'a ticket', 'waiting', 3, array[3], 5000, null, '2027-03-01'),
        (4, 1, 7000, 'a flight', 'exception', null, array[3], null, 'over_limit', '2027-03-01');
    update request set status = 'approved', closed_by = 3, holder_id = null where id = 1
    """
  with_upgrade(:before_climbing, [rows], () => {
    for at in 0..4 {
      expect admin().get("/employees").json_at("items.{at}.escalates") == "false"
    }

    expect route_of(1) == "approved [ann] 5000.00 past []"
    expect route_of(2) == "over_limit [ann] null past []"

    expect admin().patch("/employees/3", `{"escalates":true}`).status() == 200
    expect route_of(2) == "dee [dee] 25000.00 past [ann]"
    expect decide(signed_in("dee"), 2, "approve").status() == 200
  })
}

test "blank text that an older build saved keeps working, and a note may be blank" {
  rows: Sql = """
    insert into employee (name, role, spending_limit, approver_id, token_hash) values
      (' ', 'employee', 5000, null, sha256('ann')), ('eve', 'employee', 0, 2, null);
    insert into kind (name) values (' ');
    insert into request
      (author_id, kind_id, amount, description, status, holder_id, chain, chain_limit, routed_on)
      values (3, 1, 50, ' ', 'waiting', 2, array[2], 5000, '2027-03-01')
    """
  with_rows(rows, () => {
    expect admin().get("/employees").text_at("items.1.name") == " "
    expect admin().get("/kinds").text_at("items.0.name") == " "
    expect admin().get("/requests").text_at("items.0.description") == " "
    expect admin().patch("/employees/2", `{"spending_limit":60}`).text_at("name") == " "
    expect admin().patch("/employees/2", `{"name":" "}`).text_at("field") == "name"

    approved = signed_in("ann").post("/requests/1/decision", `{"decision":"approve","note":" "}`)
    expect approved.text_at("place.status") == "approved" and approved.text_at("note") == " "
  })
}
