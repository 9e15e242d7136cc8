// Entering and changing absences and stand-ins.
import json
import keys
import server/scenarios
import /src/main { with_server }
import ./helpers { admin, change, hire, march, naming, period, test_keys }

with scenarios, Keys, keys.KeyChecks = test_keys()

// ## Absences

test "an absence is kept by its employee or a manager, and hidden from colleagues" {
  with_server(() => {
    (ann, bo) = (hire("ann"), hire("bo"))
    id = ann.goes_away()
    for_ann = period(8, 9).put("employee_id", ann.id).finish()
    expect bo.client.post("/absences", for_ann).status() == 403
    expect bo.client.put("/absences/{id}", period(2, 3).finish()).status() == 404
    expect bo.client.delete("/absences/{id}").status() == 404
    expect bo.client.get("/absences?employee_id={ann.id}").int_at("items.size") == 0

    expect admin().post("/absences", for_ann).status() == 201
    expect admin().get("/absences?employee_id={ann.id}").int_at("items.size") == 2
    expect admin().get("/absences?employee_id={bo.id}").int_at("items.size") == 0
    expect ann.client.put("/absences/{id}", period(10, 11).finish()).status() == 200
    expect ann.client.get("/absences").text_at("items.1.last_day") == march(11)
    expect ann.client.delete("/absences/{id}").status() == 204
    expect ann.client.get("/absences").int_at("items.size") == 1
  })
}

test "an absence runs forwards, on real days that aren't over" {
  with_server(() => {
    ann = hire("ann")
    expect ann.client.post("/absences", period(3, 2).finish()).text_at("code") == "backwards"
    for (first_day, last_day, status) in [
      ("2027-02-01", "2027-02-28", 400),
      ("2027-02-29", "2027-03-01", 400),
      ("0000-01-01", "2027-03-01", 400),
      ("2027-02-01", "2027-03-01", 201),
      ("0001-01-01", "9999-12-31", 201),
    ] {
      body = json.object().put("first_day", first_day).put("last_day", last_day).finish()
      expect ann.client.post("/absences", body).status() == status
    }

    expect ann.client.get("/absences").text_at("items.0.last_day") == "9999-12-31"
  })
}

// ## Stand-ins

test "a stand-in sees that they've been named, but can't name themselves or remove it" {
  with_server(() => {
    (ann, bo, cy) = (hire("ann"), hire("bo"), hire("cy"))
    id = ann.names(bo)
    expect bo.client.get("/stand-ins").int_at("items.0.employee_id") == ann.id
    expect cy.client.get("/stand-ins").int_at("items.size") == 0
    expect bo.client.delete("/stand-ins/{id}").status() == 404

    cy_for_ann = naming(cy.id).put("employee_id", ann.id).finish()
    expect cy.client.post("/stand-ins", cy_for_ann).status() == 403
    expect admin().post("/stand-ins", cy_for_ann).status() == 201
    expect ann.client.delete("/stand-ins/{id}").status() == 204
    expect admin().get("/stand-ins?employee_id={ann.id}").int_at("items.0.stand_in_id") == cy.id
    expect admin().get("/stand-ins?employee_id={cy.id}").int_at("items.size") == 0
  })
}

test "a stand-in is another current employee, with a limit, a real kind and real days" {
  with_server(() => {
    (ann, bo, cy) = (hire("ann"), hire("bo"), hire("cy"))
    expect change(cy, `{"has_left":true}`).status() == 200
    for body in [
      naming(ann.id).finish(),
      naming(cy.id).finish(),
      naming(99).finish(),
      naming(bo.id, limit: 0).finish(),
      naming(bo.id, kind_id: 99).finish(),
      naming(bo.id, first: 3, last: 2).finish(),
      period(1, 2).put("stand_in_id", bo.id).finish(),
    ] {
      expect ann.client.post("/stand-ins", body).status() == 400
    }
  })
}
