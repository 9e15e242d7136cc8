// Writes to the tables directly, to show that the database refuses what a faulty route might save.
import keys
import sql
import server/db
import server/scenarios { day, move_clock, wait }
import server/test_db
import /src/main { with_server }
import ./helpers { add_kind, change, decide, hire, software, stored_places, test_keys, travel }
import ./offices { Team, with_team }

with scenarios, Keys, keys.KeyChecks = test_keys()

// Fails the scene unless the database refuses the statement by this rule.
fn expect_refused(rule: Str, statement: sql.Statement) { expect_all_refused(rule, [statement]) }

// The same, for statements in one transaction.
fn expect_all_refused(rule: Str, statements: [sql.Statement]) {
  with db.Pool = db.new_pool(), db.Db = test_db.of_scene() {
    db.transaction(tx => for statement in statements { tx.execute(statement) }) catch e {
      expect e.operator_message().contains(rule)
      return
    }
  }

  expect false
}

test "the database refuses a write that breaks a rule" {
  with_team(team => {
    Team { ann, eve, .. } = team
    id = eve.asks(travel)
    expect_refused("in_one_place", "update request set holder_id = null")
    expect_refused("in_one_place", "update request set status = 'exception', reason = 'loops'")
    expect_refused("not_with_author", "update request set holder_id = author_id")
    expect_refused("within_limit", "update request set chain_limit = amount - 0.01")
    expect_refused(
      "not_approved_by_author",
      "update request set status = 'approved', holder_id = null, closed_by = author_id",
    )
    expect_refused(
      "approved_by_holder",
      "update request set status = 'approved', holder_id = null, closed_by = 1",
    )
    expect decide(ann.client, id, "approve").status() == 200
    expect_refused("closed_is_final", "update request set status = 'rejected'")
  })
}

test "the database keeps no token for someone who has left" {
  with_server(() => {
    (ann, bo) = (hire("ann"), hire("bo"))
    expect change(bo, `{"has_left":true}`).status() == 200
    expect_refused("leaver_has_no_token", "update employee set has_left = true where id = {ann.id}")
    expect_refused(
      "leaver_has_no_token",
      "update employee set token_hash = sha256('bo') where has_left",
    )
  })
}

test "the database refuses a holder who is away, has left, lacks the limit or is off the chain" {
  with_team(team => {
    Team { ann, bo, cy, eve } = team
    _ = (eve.asks(travel), cy.goes_away())
    expect_refused("with_end_of_chain", "update request set holder_id = {bo.id}")
    expect_refused("with_end_of_chain", "update request set chain = array[]::bigint[]")
    expect_refused("without_author_on_chain", "update request set chain = author_id || chain")
    expect_refused("holder_has_authority", "update request set chain_limit = 1000.01")
    expect_refused(
      "holder_is_present",
      "update request set holder_id = {cy.id}, chain = chain || {cy.id}::bigint",
    )

    // These are changes of plans that reroute nothing.
    expect_refused("holder_has_authority", "update employee set spending_limit = 999.99")
    expect_refused(
      "holder_has_authority",
      "update employee set has_left = true, token_hash = null where id = {ann.id}",
    )
    for _ in 0..2 {
      expect_refused(
        "holder_is_present",
        """
          insert into absence (employee_id, first_day, last_day)
          values ({ann.id}, (now() at time zone 'UTC')::date, (now() at time zone 'UTC')::date)
          """,
      )
      move_clock(day)
      wait(15s)
    }
  })
}

test "the database refuses an approval unless each step of its chain is real" {
  with_team(team => {
    Team { ann, bo, cy, eve } = team
    _ = add_kind("software")
    _ = (ann.goes_away(), bo.goes_away(), ann.names(bo), bo.names(cy), eve.asks(travel))
    approval: sql.Statement =
      "update request set status = 'approved', closed_by = holder_id, holder_id = null"
    other_starts: List<sql.Statement> = [
      "update employee set approver_id = {bo.id} where id = {eve.id}",
      "update request set assigned_approver_id = {bo.id}",
    ]

    for first in other_starts { expect_all_refused("approved_from_line", [first, approval]) }

    changes: List<sql.Statement> = [
      "update employee set spending_limit = 999.99 where id = {ann.id}",
      "update employee set has_left = true, token_hash = null where id = {bo.id}",
      "delete from absence where employee_id = {bo.id}",
      "update absence set employee_id = {cy.id} where employee_id = {ann.id}",
      "update stand_in set spending_limit = 999.99 where employee_id = {bo.id}",
      "update stand_in set stand_in_id = {cy.id} where employee_id = {ann.id}",
      "update stand_in set kind_id = {software}",
      "update stand_in set first_day = '2027-03-02'",
      "update stand_in set first_day = '2027-02-01', last_day = '2027-02-28'",
    ]

    for first in changes {
      expect_all_refused("approved_along_real_steps", [first, approval])
    }

    expect decide(cy.client, 1, "approve").status() == 200
  })
}

test "the database allows an approval from up the line, and from nowhere else" {
  with_team(team => {
    Team { ann, bo, cy, eve } = team
    _ = eve.asks(travel)
    _ = change(ann, `{"approver_id":3,"escalates":true}`)
    _ = change(bo, `{"approver_id":4,"escalates":true}`)
    climb: sql.Statement =
      "update request set passed_over = array[2, 3], chain = array[4], holder_id = 4"
    approval: sql.Statement =
      "update request set status = 'approved', closed_by = holder_id, holder_id = null"
    changes: List<sql.Statement> = [
      "update employee set escalates = false where id = {ann.id}",
      "update employee set escalates = false where id = {bo.id}",
      "update employee set approver_id = 1 where id = {ann.id}",
      "update employee set approver_id = null where id = {bo.id}",
      "update employee set approver_id = null where id = {eve.id}",
      "update request set assigned_approver_id = 1",
      "update request set passed_over = array[]::bigint[]",
      "update request set passed_over = array[2]",
      "update request set passed_over = array[3]",
    ]

    for first in changes {
      expect_all_refused("approved_from_line", [climb, first, approval])
    }

    // Each step is real, but the line would have to pass the author.
    expect_all_refused("approved_from_line", [
      climb,
      "update employee set approver_id = {eve.id} where id = {ann.id}",
      "update employee set approver_id = {cy.id}, escalates = true where id = {eve.id}",
      "update request set assigned_approver_id = {ann.id}, passed_over = array[2, 5]",
      approval,
    ])

    with db.Pool = db.new_pool(), db.Db = test_db.of_scene() {
      db.transaction(tx => for statement in [climb, approval] { tx.execute(statement) })
    }

    expect stored_places() == [`approved {4}`]
  })
}

test "the database refuses an approval that's over a limit for its kind, at any step" {
  with_team(team => {
    Team { ann, bo, cy, eve } = team
    _ = add_kind("software")
    _ = (ann.goes_away(), bo.goes_away(), ann.names(bo), bo.names(cy), eve.asks(travel))

    // None of these binds, since each is for another kind, day or pair of people.
    _ = (ann.names(bo, 1, software), ann.names(bo, 1, travel, first: 3), ann.names(cy, 1, travel))
    _ = bo.names(cy, 1, travel, last: 1)
    move_clock(day)
    wait(15s)

    for (from, to) in [(ann.id, bo.id), (bo.id, cy.id)] {
      expect_all_refused("approved_within_kind_limit", [
        """
          insert into stand_in (employee_id, stand_in_id, first_day, last_day, kind_id, spending_limit)
          values ({from}, {to}, '2027-03-02', '2027-03-02', {travel}, 999.99)
          """,
        "update request set status = 'approved', closed_by = holder_id, holder_id = null",
      ])
    }

    expect decide(cy.client, 1, "approve").json_at("place.chain_limit") == "1000.00"
  })
}

// A fragment's type only tells `stet test` which statements to try it in, so it needs no fields.
// These fragments are what else an update sets as it closes a request.
type AlsoSet {}

test "the database keeps a request's record from when it's made" {
  with_team(team => {
    _ = team.eve.asks(travel)
    changes: List<sql.Fragment<AlsoSet>> = [
      "amount = 1",
      "chain = array[]::bigint[]",
      "chain_limit = null",
    ]
    for also in changes {
      expect_refused(
        "closing_keeps_chain",
        "update request set status = 'rejected', closed_by = holder_id, holder_id = null, {also}",
      )
    }

    expect_refused(
      "closing_keeps_passed_over",
      "update request set status = 'rejected', closed_by = 2, holder_id = null, passed_over = chain",
    )
    expect_refused("request_is_kept", "delete from request")
    expect_refused(
      "begins_open",
      """
        insert into request
          (author_id, kind_id, amount, description, status, chain, chain_limit, closed_by)
        select author_id, kind_id, amount, description, 'approved', chain, chain_limit, holder_id
        from request
        """,
    )
  })
}
