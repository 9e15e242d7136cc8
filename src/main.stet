// Out of Office Cover routes purchase requests past absent approvers. NOTES.md lists the rules that
// must always hold. Any number of copies can share the database.

import cores
import keys
import settings
import system
import zone
import server/config
import server/db { Db }
import server/http
import ./absences
import ./access { Role }
import ./calendar
import ./database
import ./decisions
import ./dispatch
import ./employees
import ./kinds
import ./requests
import ./stand_ins

// No route or job, now or later, can change the plans and leave the requests where they were. Each
// write is inside `change_plans`, which then reroutes, or in one of these other functions.
claim before Db.write inside dispatch.change_plans,
  dispatch.start_day,
  requests.submit,
  decisions.decide,
  decisions.assign,
  kinds.add_kind,
  employees.add_employee,
  employees.replace_token { true }

// Those others leave the plans alone. A new employee has no requests and is on no chain or
// line, and routing doesn't read tokens.
claim before access.editable_absences inside dispatch.change_plans { not dispatch.reroute called }
claim before access.editable_stand_ins inside dispatch.change_plans { not dispatch.reroute called }

claim before access.editable_employees inside dispatch.change_plans,
    employees.add_employee,
    employees.replace_token {
  not dispatch.reroute called
}

fn add_routes(edit router: http.Router<access.Credential>) {
  // These routes read the plans and search them, for one request or for every open one. With 2,000
  // people who are all away, that takes several seconds, and a full quota of stand-ins takes 25 kB
  // a person.
  router.with(http.Options { cpu: 10s, memory: 1 << 30 }, group => {
    employees.add_routes(edit group)
    absences.add_routes(edit group)
    stand_ins.add_routes(edit group)
    requests.add_routes(edit group)
    decisions.add_routes(edit group)
  })

  kinds.add_routes(edit router)
  calendar.add_routes(edit router)
  router.background(dispatch.start_each_day)
  router.health("/healthz", () => true)
}

// HOSTS lists the names that the server answers to, DATABASE_URL names the database, and TZ is the
// office's time zone.
fn main() {
  system.private_file_modes()  // so that this machine's other users can't read what it saves
  host = settings.host("HOST") else "127.0.0.1"
  port = settings.port("PORT") else 8080
  admin_token = Keys.get("ADMIN_TOKEN") else fail config.invalid("ADMIN_TOKEN", "it isn't set")
  if not keys.has_min_size(admin_token, 16) {
    fail config.invalid("ADMIN_TOKEN", "it's under 16 bytes, so it could be guessed")
  }

  office_zone = zone.local(system.time_zone())
  http_config = http.Config { max_body: 65_536, staff_role: Int(Role.manager) }

  // Check the settings first, since a migration can't be undone.
  http_config.validate(host)

  // Writes take turns across all copies of the server, by the lock that access.Turn stands for.
  var opened = db.open_from_settings(db.all_read_committed())
  opened.migrate<database.Migrations>()

  // Days may have passed since the last run, or the time zone may be another.
  with Db = opened, settings.Given = settings.give(office_zone) {
    db.transaction(dispatch.start_day)
  }

  // Up to four cores serve requests, and share the database's connections.
  cores.each(config.core_count(port), _ => {
    with Db = opened, settings.Given = settings.give(office_zone) {
      http.serve(
        host,
        port,
        http_config,
        request => access.sign_in(request, admin_token),
        http.json_errors,
        add_routes,
      )
    }
  })
}
