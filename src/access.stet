// Who is calling, and which rows they may reach. A statement can only take a table from one of
// these functions, so a handler can't forget a rule.
import error
import json { Json }
import keys
import sql { Row }
import time { Date }
import server/auth
import server/db { Tx }
import server/http { SignedIn }
import server/row_ids
import server/tables
import server/verbs

// ## Callers

// In order of rank, since the library knows a role by its number.
pub type Role = employee | manager
pub Role is Json
pub Role is Row

// The first migration adds this employee, who is always a manager.
pub const admin_id = 1

data Account is Row { id: Int, role: Role, has_left: Bool }

// Who signed in, and with which token. There's no hash for ADMIN_TOKEN, which no route can replace.
pub type Credential { employee_id: Int, token_hash: [u8; 32]? }

fn account_id(credential: Credential) -> Text { "{credential.employee_id}" }

// The admin's token is a setting. Every other is stored, as its hash.
pub fn sign_in(request: http.SignInRequest, admin_token: keys.Key) -> auth.SignIn<Credential> {
  proof = auth.verify_key("ADMIN_TOKEN", request.bearer(), admin_token) catch e {
    return auth.key_unavailable(e)
  }

  if proof is not none {
    admin = Credential { employee_id: admin_id, token_hash: none }
    return auth.by_proof_lookup_with_id(proof, _ => :found(admin, Int(Role.manager)), account_id)
  }

  auth.by_hash_with_id(request.bearer(), hash => find_owner(hash), account_id)
}

fn find_owner(token_hash: [u8; 32]) -> auth.LookupResult<Credential> {
  // A stored token never passes for ADMIN_TOKEN, whoever it belongs to.
  claim if succeeds and result is :found(credential, _) { credential.token_hash is not none }

  account = Employees.whole().find_by_token<Account>("token_hash", token_hash) else return :unknown
  if account.has_left { return :unknown }
  :found(Credential { employee_id: account.id, token_hash }, Int(account.role))
}

// A current employee, as the request's own transaction sees them.
pub check Viewer { pub id: Int, pub role: Role }

// A call can wait for its body or its turn after it has signed in, so all of that is checked again.
fn current_viewer(edit tx: Tx, caller: SignedIn<Credential>) -> Viewer {
  id = caller.id.employee_id
  var accounts = employees()
  if caller.id.token_hash is some(hash) {
    // Someone who has left has no token, and is told why.
    accounts = accounts.where("(token_hash = {hash} or has_left)")
  }

  account = tx.find<Account>(accounts, id) else fail error.new(401, code: "token_replaced")
  if account.has_left { fail error.new(401, code: "has_left") }
  Viewer { id, role: account.role }
}

pub Viewer is verbs.Caller<Credential> {
  checks = ["employee"]
  may_write = false
  fn admit(take by: SignedIn<Credential>, _given: (), edit tx: Tx) -> Viewer {
    current_viewer(edit tx, by)
  }
}

// An office manager who is only reading.
pub check Overseer { pub viewer: Viewer }

pub Overseer is verbs.Caller<Credential> {
  checks = ["employee", "manager"]
  role = Int(Role.manager)
  may_write = false

  fn admit(take by: SignedIn<Credential>, _given: (), edit tx: Tx) -> Overseer {
    viewer = current_viewer(edit tx, by)
    if viewer.role is not :manager { fail error.forbidden() }
    Overseer { viewer }
  }
}

type Office {}
Office is tables.Shared { name = "office" }

// Shows that this transaction has locked the office's one row. Every table that can be written to
// needs one, so writes take turns, and what one has read stays true until it commits. At
// serializable, a change of plans reads every open request, so a stream of new ones could starve
// it.
pub check Turn {}

pub fn take_turn(edit tx: Tx) -> Turn {
  _ = tx.one<Int>("select id from {Office.rows()} for update") else panic("there's one office")
  Turn {}
}

// An employee who is changing something. Their role is read once it's their turn.
pub check Writer { pub viewer: Viewer, pub turn: Turn }

fn current_writer(edit tx: Tx, caller: SignedIn<Credential>) -> Writer {
  turn = take_turn(edit tx)
  Writer { viewer: current_viewer(edit tx, caller), turn }
}

pub Writer is verbs.Caller<Credential> {
  checks = ["employee"]

  fn admit(take by: SignedIn<Credential>, _given: (), edit tx: Tx) -> Writer {
    current_writer(edit tx, by)
  }

  fn rank(self) -> Int { Int(@viewer.role) }
}

// An office manager who is changing something.
pub check Manager { pub writer: Writer }

fn current_manager(edit tx: Tx, caller: SignedIn<Credential>) -> Manager {
  writer = current_writer(edit tx, caller)
  if writer.viewer.role is not :manager { fail error.forbidden() }
  Manager { writer }
}

pub Manager is verbs.Caller<Credential> {
  checks = ["employee", "manager"]
  role = Int(Role.manager)

  fn admit(take by: SignedIn<Credential>, _given: (), edit tx: Tx) -> Manager {
    current_manager(edit tx, by)
  }

  fn rank(self) -> Int { Int(Role.manager) }
}

// Whoever signed in with ADMIN_TOKEN itself. A stored token of the same employee isn't enough.
pub check Admin { pub manager: Manager }

fn current_admin(edit tx: Tx, caller: SignedIn<Credential>) -> Admin {
  claim if succeeds { caller.id.token_hash is none }

  if caller.id.token_hash is not none { fail error.forbidden() }
  Admin { manager: current_manager(edit tx, caller) }
}

pub Admin is verbs.Caller<Credential> {
  checks = ["employee", "manager", "admin"]
  role = Int(Role.manager)

  fn admit(take by: SignedIn<Credential>, _given: (), edit tx: Tx) -> Admin {
    current_admin(edit tx, by)
  }

  fn rank(self) -> Int { Int(Role.manager) }
}

// ## Employees

pub type Employees {}
Employees is tables.Shared { name = "employee" }

pub Employees is row_ids.Table {
  Key = Int
  fn column() -> row_ids.Column { Employees.whole().ids_in("id") }
}

// Everyone may see who works here, since they have to choose their stand-ins.
pub fn employees() -> sql.Rows<Employees> { Employees.rows().read_only() }

pub fn editable_employees(_: Manager) -> sql.Writable<Employees, sql.Everyone> { Employees.rows() }

// ## Kinds of request

pub type Kinds {}
Kinds is tables.Shared { name = "kind" }

pub Kinds is row_ids.Table {
  Key = Int
  fn column() -> row_ids.Column { Kinds.whole().ids_in("id") }
}

pub fn kinds() -> sql.Rows<Kinds> { Kinds.rows().read_only() }

pub fn editable_kinds(_: Manager) -> sql.Writable<Kinds, sql.Everyone> { Kinds.rows() }

// ## Plans
// Each employee keeps their own, and a manager may keep anyone's, as when someone calls in sick.

// Returns whose plans a new entry is for. They're the caller's, unless it names someone else.
pub fn plans_owner(writer: Writer, employee_id: Int?) -> Int {
  id = employee_id else writer.viewer.id
  if id != writer.viewer.id and writer.viewer.role is not :manager { fail error.forbidden() }
  id
}

pub type Absences {}

Absences is tables.Shared {
  name = "absence"
  fixed = ["employee_id"]
}

fn absences_kept_by(viewer: Viewer) -> sql.Writable<Absences, sql.Everyone> {
  if viewer.role is :manager { return Absences.rows() }
  Absences.rows().restrict_to("employee_id = {viewer.id}")
}

pub fn visible_absences(viewer: Viewer) -> sql.Rows<Absences> {
  absences_kept_by(viewer).read_only()
}

pub fn editable_absences(writer: Writer) -> sql.Writable<Absences, sql.Everyone> {
  absences_kept_by(writer.viewer)
}

pub type StandIns {}

StandIns is tables.Shared {
  name = "stand_in"
  fixed = ["employee_id"]
}

// People also see where they've been named.
pub fn visible_stand_ins(viewer: Viewer) -> sql.Rows<StandIns> {
  if viewer.role is :manager { return StandIns.rows().read_only() }
  StandIns.rows().where_any(["employee_id = {viewer.id}", "stand_in_id = {viewer.id}"]).read_only()
}

pub fn editable_stand_ins(writer: Writer) -> sql.Writable<StandIns, sql.Everyone> {
  if writer.viewer.role is :manager { return StandIns.rows() }
  StandIns.rows().restrict_to("employee_id = {writer.viewer.id}")
}

// Everyone's, for routing. package.stet lets only plans.stet call these.
pub fn all_absences() -> sql.Rows<Absences> { Absences.rows().read_only() }
pub fn all_stand_ins() -> sql.Rows<StandIns> { StandIns.rows().read_only() }

// ## Requests

pub type Requests {}

Requests is tables.Shared {
  name = "request"
  fixed = ["author_id", "kind_id", "amount", "description"]
}

pub Requests is row_ids.Table {
  Key = Int
  fn column() -> row_ids.Column { Requests.whole().ids_in("id") }
}

// The condition for a request that's still open.
pub const is_open: Sql = "status in ('waiting', 'exception')"

// A request is seen by its author, by the people on its chain, by those it passed over and by
// managers.
pub fn visible_requests(viewer: Viewer) -> sql.Rows<Requests> {
  if viewer.role is :manager { return Requests.rows().read_only() }

  // A search of `passed_over` alone can read the whole table, since it often finds nothing.
  Requests.rows()
    .where_any(["author_id = {viewer.id}", "(passed_over || chain) @> array[{viewer.id}::bigint]"])
    .read_only()
}

pub fn own_requests(writer: Writer) -> sql.Writable<Requests, sql.Everyone> {
  Requests.rows().restrict_to("author_id = {writer.viewer.id}")
}

// Everyone's, to move or close them. package.stet lets only dispatch.stet and decisions.stet call
// this.
pub fn open_requests(_: Turn) -> sql.Writable<Requests, sql.Everyone> {
  Requests.rows().where("{is_open}")
}

// This only looks, so it doesn't wait for a turn.
pub fn is_any_routed_for_another_day(edit tx: Tx, today: Date) -> Bool {
  found = tx.one<Int>("""
    select id from {Requests.rows()}
    where {is_open} and routed_on is distinct from {today} limit 1
    """)
  found is not none
}
