// Employees, and the tokens that they sign in with.
import keys
import server/scenarios { anonymous }
import server/test_db
import /src/access
import /src/main { with_server }
import ./helpers { admin, ask_for_token, change, hire, test_keys, with_token }

with scenarios, Keys, keys.KeyChecks = test_keys()

// ## Employees

test "only managers add and change employees, and an employee can't hand out tokens" {
  with_server(() => {
    (ann, meg) = (hire("ann"), hire("meg", role: "manager"))
    expect ann.client.get("/employees").int_at("items.size") == 3
    expect ann.client.post("/employees", `{"name":"x","role":"manager","spending_limit":1}`)
        .status()
      == 403
    expect ann.client.patch("/employees/{ann.id}", `{"spending_limit":9999}`).status() == 403
    expect ask_for_token(ann.client, meg.id).status() == 403

    expect meg.client.patch("/employees/{ann.id}", `{"spending_limit":12.5}`).status() == 200
    expect ann.client.get("/me").json_at("spending_limit") == "12.50"
    expect change(meg, `{"role":"employee"}`).status() == 200
    expect meg.client.patch("/employees/{ann.id}", `{"spending_limit":1}`).status() == 403
  })
}

test "an approver is another current employee, and a limit is whole cents" {
  with_server(() => {
    (ann, bo) = (hire("ann"), hire("bo"))
    expect change(ann, `{"approver_id":2}`).text_at("code") == "own_approver"
    expect change(ann, `{"approver_id":99}`).text_at("field") == "approver_id"
    expect change(ann, `{"approver_id":3}`).int_at("approver_id") == bo.id
    expect change(bo, `{"has_left":true}`).status() == 200
    expect change(ann, `{"name":"Ann"}`).status() == 200
    expect change(ann, `{"approver_id":null}`).json_at("approver_id") == "null"
    expect change(ann, `{"approver_id":3}`).status() == 400

    for limit in ["-1", "0.001", "1000000000000"] {
      expect change(ann, "\{\"spending_limit\":{limit}}").status() == 400
    }
  })
}

test "nobody escalates until a manager says so, and everyone can see who does" {
  with_server(() => {
    ann = hire("ann")
    expect ann.client.patch("/employees/{ann.id}", `{"escalates":true}`).status() == 403
    expect ann.client.get("/me").json_at("escalates") == "false"
    expect change(ann, `{"escalates":true}`).json_at("escalates") == "true"
    expect change(ann, `{"name":"Ann"}`).json_at("escalates") == "true"
    expect change(ann, each(`{"escalates":null}`, `{"escalates":"no"}`)).status() == 400

    bo = `{"name":"bo","role":"employee","spending_limit":1,"escalates":true}`
    expect admin().post("/employees", bo).json_at("escalates") == "true"
    expect ann.client.get("/employees").json_at("items.2.escalates") == "true"
  })
}

test "a patch that's empty, or whose name is refused, changes nothing" {
  with_server(() => {
    bo = hire("bo")
    before = bo.client.get("/me").body
    unchanged = change(bo, `{}`)
    expect unchanged.status() == 200 and unchanged.body == before
    for body in [`{"name":null}`, `{"name":" ","has_left":true}`] {
      refused = change(bo, body)
      expect refused.status() == 400 and refused.text_at("field") == "name"
    }

    expect bo.client.get("/me").body == before
    expect admin().patch("/employees/99", `{"name":" "}`).status() == 404
  })
}

// ## Tokens

test "the admin's token signs in the first manager, and no other token works" {
  with_server(() => {
    expect admin().get("/me").text_at("role") == "manager"
    expect anonymous().get("/me").status() == 401
    expect with_token("stranger", "a guess at the admin's token").get("/me").status() == 401
  })
}

fn stored_tokens() -> List<List<Text?>> {
  test_db.rows("select token_hash::text from employee order by id")
}

test "only ADMIN_TOKEN itself is given tokens" {
  with_server(() => {
    cy = hire("cy")
    mia = hire("mia", approver_id: cy.id, role: "manager")
    before = stored_tokens()
    for id in [cy.id, access.admin_id, mia.id, 99] {
      expect ask_for_token(mia.client, id).status() == 403
      expect ask_for_token(cy.client, id).status() == 403
    }

    expect stored_tokens() == before
    expect cy.client.get("/me").status() == 200 and mia.client.get("/me").status() == 200

    reply = ask_for_token(admin(), access.admin_id)
    expect reply.status() == 201
    first = with_token("employee 1", reply.text_at("token"))
    expect ask_for_token(first, each(cy.id, access.admin_id)).status() == 403
    expect first.get("/me").int_at("id") == access.admin_id and cy.client.get("/me").status() == 200
    expect ask_for_token(admin(), 99).status() == 404
  })
}

test "a token ends when it's replaced, or when its owner leaves" {
  with_server(() => {
    (ann, bo) = (hire("ann"), hire("bo"))
    expect ask_for_token(admin(), ann.id).status() == 201
    expect change(bo, `{"has_left":true}`).status() == 200
    expect ann.client.get("/me").status() == 401 and bo.client.get("/me").status() == 401
    expect admin().patch("/employees/1", `{"has_left":true}`).status() == 409
    expect admin().patch("/employees/1", `{"role":"employee"}`).status() == 409
  })
}

test "leaving ends a token for good, and no other change does" {
  with_server(() => {
    (bo, mia) = (hire("bo"), hire("mia", role: "manager"))
    path = "/employees/{bo.id}"
    expect mia.client.patch(path, `{"has_left":true}`).status() == 200
    refused = ask_for_token(admin(), bo.id)
    expect refused.status() == 409 and refused.text_at("code") == "has_left"
    expect ask_for_token(mia.client, bo.id).status() == 403
    expect mia.client.patch(path, `{"has_left":false}`).status() == 200
    expect bo.client.get("/me").status() == 401

    reply = ask_for_token(admin(), bo.id)
    expect reply.status() == 201
    renewed = with_token("bo again", reply.text_at("token"))
    for body in [
      `{"spending_limit":5}`,
      `{"has_left":false}`,
      `{"name":"Bo","role":"manager","approver_id":1}`,
      `{"role":"employee"}`,
    ] {
      expect mia.client.patch(path, body).status() == 200
      expect renewed.get("/me").status() == 200 and bo.client.get("/me").status() == 401
    }

    // A dismissal that's refused ends nothing.
    expect mia.client.patch(path, `{"has_left":true,"approver_id":99}`).status() == 400
    expect renewed.get("/me").status() == 200
  })
}

test "a repeated call for a token makes another, and ends the first" {
  with_server(() => {
    (bo, repeating) = (hire("bo"), admin().with_header("idempotency-key", "k"))
    (first, second) = (ask_for_token(repeating, bo.id), ask_for_token(repeating, bo.id))
    expect first.status() == 201 and second.status() == 201
    expect with_token("first", first.text_at("token")).get("/me").status() == 401
    expect with_token("second", second.text_at("token")).get("/me").int_at("id") == bo.id
  })
}
