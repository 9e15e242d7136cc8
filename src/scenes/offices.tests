// The offices that scenes in several files begin with.
import sql
import /src/main { with_server }
import ./helpers { Colleague, add_kind, hire, set_escalates }

// Ann approves Eve's requests, and nobody has any plans yet. Their ids are 2 to 5.
pub data Team { ann: Colleague, bo: Colleague, cy: Colleague, eve: Colleague }

// `limits` are Ann's, Bo's and Cy's own.
pub fn with_team(limits: [Int; 3] = [1000, 1000, 1000], scene: fn(Team)) {
  with_server(() => {
    (ann, bo, cy) = (hire("ann", limits[0]), hire("bo", limits[1]), hire("cy", limits[2]))
    _ = add_kind("travel")
    scene(Team { ann, bo, cy, eve: hire("eve", approver_id: ann.id) })
  })
}

// Ann is away today and tomorrow. Everyone's own limit is above those that these tests hand over.
pub fn with_ann_away(scene: fn(Team)) {
  with_team(limits: [5000, 2000, 3000], team => {
    _ = (team.ann.goes_away(1, 2), add_kind("software"))
    scene(team)
  })
}

// Eve's approver is Ann, Ann's is Dee, and Dee's is Flo. Only Ann and Dee escalate.
pub data Firm {
  ann: Colleague,
  bo: Colleague,
  cy: Colleague,
  dee: Colleague,
  eve: Colleague,
  flo: Colleague,
}

pub fn with_firm(scene: fn(Firm)) {
  with_server(() => {
    (flo, bo, cy) = (hire("flo", 100_000), hire("bo", 2000), hire("cy", 3000))
    dee = hire("dee", 25_000, flo.id)
    ann = hire("ann", 5000, dee.id)
    _ = (add_kind("travel"), set_escalates(ann, true), set_escalates(dee, true))
    scene(Firm { ann, bo, cy, dee, eve: hire("eve", 0, ann.id), flo })
  })
}

// The rows are loaded by SQL, since a short run lets a simulation try many more orders. Ann is
// away, and Bo holds Eve's request for 100 as her stand-in. Each one's token is their name.
pub const covered_office: Sql = """
  insert into employee (name, role, spending_limit, approver_id, token_hash) values
    ('ann', 'employee', 1000, null, sha256('ann')), ('bo', 'employee', 1000, null, sha256('bo')),
    ('eve', 'employee', 0, 2, sha256('eve'));
  insert into kind (name) values ('travel');
  insert into absence (employee_id, first_day, last_day) values (2, '2027-03-01', '2027-03-01');
  insert into stand_in (employee_id, stand_in_id, first_day, last_day, spending_limit)
    values (2, 3, '2027-03-01', '2027-03-01', 300);
  insert into request (author_id, kind_id, amount, description, status, holder_id, chain, chain_limit)
    values (4, 1, 100, 'a ticket', 'waiting', 3, array[2, 3], 300)
  """
