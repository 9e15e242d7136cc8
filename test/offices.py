"""Large offices that the quotas allow. They're loaded by SQL, since the routes would take hours."""
from clock import day
from database import sql

FIRST = 2  # Employee 1 is the admin.


def in_teams_of(size, top="null"):
    """SQL for each person's approver, with `size` people to an approver. `top` is the first person's."""
    return f"case id when {FIRST} then {top} else {FIRST} + (id - {FIRST} - 1) / {size} end"


def add_people(people, kinds=20, escalates=False, limit=5000, approver=in_teams_of(10)):
    """Adds the kinds too. `limit` and `approver` are SQL, and may use the person's id."""
    sql(f"""
        insert into kind (name) select 'kind ' || n from generate_series(1, {kinds}) n;
        insert into employee (name, role, spending_limit, escalates, approver_id)
          select 'person ' || id, 'employee', {limit}, {escalates}, {approver}
          from generate_series({FIRST}, {FIRST + people - 1}) id
        """)


def send_everyone_away(first, last):
    sql(f"""insert into absence (employee_id, first_day, last_day)
            select id, '{day(first)}', '{day(last)}' from employee where id >= {FIRST} order by id""")


def name_stand_ins(people, further_on, each=1):
    """For each absence and kind, names `each` people. `further_on` is SQL, and may use n and kind.id."""
    # Checking a foreign key row by row would take most of the time, and these rows need no checking.
    sql(f"""
        alter table stand_in drop constraint if exists stand_in_employee_id_fkey,
          drop constraint if exists stand_in_stand_in_id_fkey, drop constraint if exists stand_in_kind_id_fkey;
        insert into stand_in (employee_id, stand_in_id, first_day, last_day, kind_id, spending_limit)
          select employee_id, {FIRST} + (employee_id - {FIRST} + {further_on}) % {people},
            first_day, last_day, kind.id, 5000
          from absence, kind, generate_series(1, {each}) n order by absence.id, kind.id, n;
        analyze employee, kind, absence, stand_in
        """)


def add_requests(requests, first_author, authors, amount="1 + n % 2999", kind="1 + n % (select count(*) from kind)"):
    """They're stored as exceptions, and the server has to place them. `amount` and `kind` are SQL, and may use n."""
    sql(f"""
        select setseed(0.5);
        insert into request (author_id, kind_id, amount, description, status, chain, reason)
          select {first_author} + n % {authors}, {kind}, {amount}, 'supplies', 'exception', '{{}}', 'no_approver'
          from generate_series(0, {requests - 1}) n;
        analyze employee, request
        """)


def load_long_loop(first_day, approvers):
    """2,000 people are away for a week, and each names the next. Returns the first id of 1,000 buyers,
    whose approvers are the first of those people."""
    add_people(2000, kinds=1)
    send_everyone_away(first_day, first_day + 6)
    name_stand_ins(2000, "1")
    sql(f"""insert into employee (name, role, spending_limit, approver_id)
            select 'buyer ' || n, 'employee', 0, {FIRST} + n % {approvers} from generate_series(0, 999) n""")
    return FIRST + 2000


def load_shutdown(people, kinds=20, team=10):
    """All are away for the 14 days from tomorrow. For kind k, each names the person k further on."""
    add_people(people, kinds, approver=in_teams_of(team))
    send_everyone_away(1, 14)
    name_stand_ins(people, "kind.id")


def load_year_of_holidays(people):
    """All escalate. Each has ten five-day holidays, 36 days apart, and for each names two people a kind.
    Those are away at the same time, so the days on which a whole line is away have gaps."""
    add_people(people, escalates=True)
    sql(f"""
        insert into absence (employee_id, first_day, last_day)
          select id, first_day, first_day + 4 from employee, generate_series(0, 9) n,
            lateral (select date '{day(1)}' + 36 * n + (id % 25)::int as first_day) holiday
          where id >= {FIRST} order by id, n
        """)
    name_stand_ins(people, "25 * (kind.id + n)", each=2)


def load_crowded_day(people):
    """All are away today, and name the 20 people after them for each kind. 100 requests are open."""
    add_people(people)
    send_everyone_away(0, 0)
    name_stand_ins(people, "n", each=20)
    add_requests(100, FIRST + 1, 100)


def load_week_away(people, requests, escalates):
    """All are away for the week from tomorrow, and every limit is 10,000. For every kind, each names the next
    person, so that chains reach everyone, and two others. The last person is the first's approver."""
    add_people(people, escalates=escalates, limit=10000, approver=in_teams_of(10, top=FIRST + people - 1))
    send_everyone_away(1, 7)
    sql(f"""
        select setseed(0.5);
        insert into stand_in (employee_id, stand_in_id, first_day, last_day, spending_limit)
          select id, {FIRST} + (id - {FIRST} + case n when 1 then 1 else
              1 + floor(random() * {people - 1})::int end) % {people},
            '{day(0)}', '{day(9)}', 10000
          from generate_series(1, 3) n, generate_series({FIRST}, {FIRST + people - 1}) id order by n, id;
        analyze stand_in, absence
        """)
    add_requests(requests, FIRST, people, kind="1 + floor(random() * 20)")


def load_long_line(people, requests, top):
    """All escalate, and each one's limit is their id. The line runs from the first person up to `top`, and everyone
    else's approver is somewhere on it. Each request is for the top person's limit."""
    off_line = f"{FIRST} + (id - {top} - 1) % {top - FIRST + 1}"
    add_people(people, escalates=True, limit="id",
               approver=f"case when id < {top} then id + 1 when id > {top} then {off_line} end")
    add_requests(requests, FIRST, people, amount=top)
