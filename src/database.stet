// The tables, and the rules that the database keeps whichever route or job writes to them.
import server/db
import server/db_rules
import server/idempotency_sql
import server/jobs_sql

pub type Migrations {}

// At startup the server runs any of these that it hasn't run before. To change a table, add a step
// at the end, and never edit one that has run.
pub Migrations is db.Schema {
  steps = [
    db.app_id("5c499f08bffb5f2e"),
    idempotency_sql.create_table,
    db.step(
      "create_employee",
      """
        create table employee (
          id bigserial primary key,
          name text not null,
          role text not null check (role in ('employee', 'manager')),
          spending_limit numeric(14, 2) not null check (spending_limit >= 0),
          approver_id bigint references employee check (approver_id <> id),
          has_left boolean not null default false,
          token_hash bytea unique,
          constraint admin_stays check (id <> 1 or (role = 'manager' and not has_left)));
        insert into employee (name, role, spending_limit) values ('admin', 'manager', 0)
        """,
    ),
    db.step(
      "create_office",
      """
        create table office (id bigint primary key check (id = 1));
        insert into office values (1)
        """,
    ),
    db.step(
      "create_kind",
      "create table kind (id bigserial primary key, name text not null unique)",
    ),
    db.step(
      "create_absence",
      """
        create table absence (
          id bigserial primary key,
          employee_id bigint not null references employee,
          first_day date not null,
          last_day date not null check (first_day <= last_day));
        create index on absence (employee_id, last_day);
        create index on absence (last_day)
        """,
    ),
    db.step(
      "create_stand_in",
      """
        create table stand_in (
          id bigserial primary key,
          employee_id bigint not null references employee,
          stand_in_id bigint not null references employee check (stand_in_id <> employee_id),
          first_day date not null,
          last_day date not null check (first_day <= last_day),
          kind_id bigint references kind,
          spending_limit numeric(14, 2) not null check (spending_limit >= 0));
        create index on stand_in (employee_id, last_day);
        create index on stand_in (stand_in_id, last_day);
        create index on stand_in (last_day)
        """,
    ),
    db.step(
      "create_request",
      """
        create table request (
          id bigserial primary key,
          author_id bigint not null references employee,
          kind_id bigint not null references kind,
          amount numeric(14, 2) not null check (amount > 0),
          description text not null,
          created_at timestamptz not null default now(),
          status text not null
            check (status in ('waiting', 'exception', 'approved', 'rejected', 'withdrawn')),
          holder_id bigint references employee,
          chain bigint[] not null,
          chain_limit numeric(14, 2),
          reason text,
          constraint in_one_place check (
            (status = 'waiting') = (holder_id is not null)
            and (status = 'exception') = (reason is not null)),
          constraint not_with_author check (holder_id <> author_id),
          constraint within_limit check (
            status not in ('waiting', 'approved') or (chain_limit is not null and amount <= chain_limit)));
        create index on request (author_id, id);
        create index on request (holder_id, id) where holder_id is not null;
        create index on request (status, id);
        create index on request using gin (chain)
        """,
    ),
    jobs_sql.create_calls_table,
    db.step(
      "close_requests",
      """
        alter table request
          add column closed_by bigint references employee,
          add column note text,
          add constraint closed_by_someone check (
            (status in ('waiting', 'exception')) = (closed_by is null)),
          add constraint not_approved_by_author check (status <> 'approved' or closed_by <> author_id)
        """,
    ),
    db_rules.on_update("closed_is_final", "request", "old.status in ('waiting', 'exception')"),
    db_rules.on_update(
      "approved_by_holder",
      "request",
      "new.status <> 'approved' or (old.status = 'waiting' and new.closed_by = old.holder_id)",
    ),
    db.step(
      "assign_requests",
      """
        alter table request
          add column assigned_approver_id bigint references employee
            check (assigned_approver_id <> author_id)
        """,
    ),

    // A rule can't read the clock, so each request records the day that it was last routed for.
    // It's null only in what an older build left, and such a build can't keep the rules below.
    db.step("record_routing_day", "alter table request add column routed_on date").block_rollback(),
    db.step(
      "check_chain_ends",
      """
        alter table request
          add constraint with_end_of_chain check (
            holder_id is null or holder_id is not distinct from chain[cardinality(chain)]),
          add constraint without_author_on_chain check (holder_id is null or author_id <> all(chain))
        """,
    ),

    // These two also refuse a change of plans that leaves a request where it was.
    db_rules.always(
      "holder_has_authority",
      "request",
      """
        holder_id is null or exists (
          select 1 from employee
          where employee.id = request.holder_id
            and not has_left and spending_limit >= request.chain_limit)
        """,
    ),
    db_rules.always(
      "holder_is_present",
      "request",
      """
        not exists (
          select 1 from absence
          where absence.employee_id = request.holder_id
            and first_day <= request.routed_on and last_day >= request.routed_on)
        """,
    ),
    db_rules.on_insert("begins_open", "request", "new.status in ('waiting', 'exception')"),
    db_rules.on_delete("request_is_kept", "request", "false"),
    db_rules.on_update(
      "closing_keeps_chain",
      "request",
      """
        new.status in ('waiting', 'exception') or (
          new.amount = old.amount and new.chain = old.chain
          and new.chain_limit is not distinct from old.chain_limit)
        """,
    ),

    // Following a whole chain is too slow for every move, so it's done where the money is spent. It
    // starts with the approver and keeps everyone's own limit, and each person before the last is
    // away and has named the next.
    db_rules.on_update(
      "approved_along_real_chain",
      "request",
      """
        new.status <> 'approved' or (
          new.chain[1] = coalesce(
            new.assigned_approver_id, (select approver_id from employee where id = new.author_id))
          and not exists (
            select 1 from generate_series(1, cardinality(new.chain)) as step (n)
            where not exists (
                select 1 from employee
                where id = new.chain[step.n] and not has_left and spending_limit >= new.chain_limit)
              or (step.n < cardinality(new.chain)) <> exists (
                select 1 from absence
                where employee_id = new.chain[step.n]
                  and first_day <= new.routed_on and last_day >= new.routed_on)
              or (step.n < cardinality(new.chain) and not exists (
                select 1 from stand_in
                where employee_id = new.chain[step.n] and stand_in_id = new.chain[step.n + 1]
                  and first_day <= new.routed_on and last_day >= new.routed_on
                  and (kind_id is null or kind_id = new.kind_id)
                  and spending_limit >= new.chain_limit))))
        """,
    ),

    // That rule takes any entry. Where a step has some for the request's own kind, one of those has
    // to carry it. An older build would route past them.
    db_rules.on_update(
      "approved_within_kind_limit",
      "request",
      """
        new.status <> 'approved' or not exists (
          select 1 from generate_series(1, cardinality(new.chain) - 1) as step (n)
          where new.chain_limit > (
            select max(spending_limit) from stand_in
            where employee_id = new.chain[step.n] and stand_in_id = new.chain[step.n + 1]
              and first_day <= new.routed_on and last_day >= new.routed_on
              and kind_id = new.kind_id))
        """,
    ).block_rollback(),

    // With no hash left, there's nothing for a return to bring back. An older build would keep it,
    // and would let managers make tokens.
    db.step(
      "end_leavers_tokens",
      """
        alter table employee
          add constraint leaver_has_no_token check (not has_left or token_hash is null) not valid;
        update employee set token_hash = null where has_left
        """,
    ).block_rollback(),
    db.step("check_leavers_tokens", "alter table employee validate constraint leaver_has_no_token"),
    db.step(
      "let_employees_escalate",
      "alter table employee add column escalates boolean not null default false",
    ),

    // An older build would move a request and leave this as it was.
    db.step(
      "record_passed_over",
      """
        alter table request add column passed_over bigint[] not null default '\{}';
        create index on request using gin ((passed_over || chain));
        drop index request_chain_idx
        """,
    ).block_rollback(),
    db_rules.on_update(
      "closing_keeps_passed_over",
      "request",
      "new.status in ('waiting', 'exception') or new.passed_over = old.passed_over",
    ),

    // The next two rules take over from approved_along_real_chain, which had every chain start with
    // the approver. Those who were passed over, and then the chain's first person, have to be the
    // beginning of the request's line.
    db_rules.on_update(
      "approved_from_line",
      "request",
      """
        new.status <> 'approved' or (
          coalesce(new.passed_over[1], new.chain[1]) = coalesce(
            new.assigned_approver_id, (select approver_id from employee where id = new.author_id))
          and new.author_id <> all(new.passed_over)
          and not exists (
            select 1 from generate_series(1, cardinality(new.passed_over)) as step (n)
            where not exists (
              select 1 from employee
              where id = new.passed_over[step.n] and escalates
                and approver_id = coalesce(new.passed_over[step.n + 1], new.chain[1]))))
        """,
    ),

    // The chain keeps everyone's own limit, and each person before the last is away and has named
    // the next.
    db_rules.on_update(
      "approved_along_real_steps",
      "request",
      """
        new.status <> 'approved' or not exists (
          select 1 from generate_series(1, cardinality(new.chain)) as step (n)
          where not exists (
              select 1 from employee
              where id = new.chain[step.n] and not has_left and spending_limit >= new.chain_limit)
            or (step.n < cardinality(new.chain)) <> exists (
              select 1 from absence
              where employee_id = new.chain[step.n]
                and first_day <= new.routed_on and last_day >= new.routed_on)
            or (step.n < cardinality(new.chain) and not exists (
              select 1 from stand_in
              where employee_id = new.chain[step.n] and stand_in_id = new.chain[step.n + 1]
                and first_day <= new.routed_on and last_day >= new.routed_on
                and (kind_id is null or kind_id = new.kind_id)
                and spending_limit >= new.chain_limit)))
        """,
    ),
    db_rules.drop("approved_along_real_chain"),
  ]
}
