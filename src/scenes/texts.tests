// What a name or a description may be.
import json
import keys
import server/scenarios { Reply }
import server/test_db
import ./helpers { admin, change, test_keys, travel }
import ./offices { Team, with_team }

with scenarios, Keys, keys.KeyChecks = test_keys()

// Sends it as a new employee's name, a patched name and a kind's name.
fn send_name(team: Team, name: Str) -> List<Reply> {
  employee = json.object().put("name", name).put("role", "employee").put("spending_limit", 1)
  body = json.object().put("name", name).finish()
  [
    admin().post("/employees", employee.finish()),
    change(team.bo, body),
    admin().post("/kinds", body),
  ]
}

// Sends it as each of those names, and as a description.
fn send_text(team: Team, text: Str) -> List<(Text, Reply)> {
  request = json.object().put("kind_id", travel).put("amount", 5).put("description", text)
  var replies: List<(Text, Reply)> = send_name(team, text).map(reply => (Text("name"), copy reply))
  replies.push(("description", team.eve.client.post("/requests", request.finish())))
  replies
}

fn stored_texts() -> List<List<Text?>> {
  test_db.rows("""
    select name from employee union all select name from kind
    union all select description from request order by 1
    """)
}

fn expect_text_refused(team: Team, text: Str) {
  before = stored_texts()
  for (field, reply) in send_text(team, text) {
    expect reply.status() == 400 and reply.text_at("field") == field
  }

  expect stored_texts() == before
}

fn expect_text_kept(team: Team, text: Str) {
  for (field, reply) in send_text(team, text) {
    expect reply.status() < 300 and reply.text_at(field) == text
  }
}

test "a name or a description can't be blank, and keeps the spaces around it" {
  with_team(team => {
    for blank in ["", " ", "\t\n", "\u{A0}"] { expect_text_refused(team, blank) }
    expect_text_kept(team, " a ")
  })
}

// Unicode's White_Space, and characters that aren't, though some libraries take them for it.
const white_space: Str = "\t\n\u{B}\u{C}\r \u{85}\u{A0}\u{1680}\u{2000}\u{2001}\u{2002}\u{2003}\u{2004}\u{2005}\u{2006}\u{2007}\u{2008}\u{2009}\u{200A}\u{2028}\u{2029}\u{202F}\u{205F}\u{3000}"

const near_misses: Str =
  "a\u{1C}\u{1F}\u{AD}\u{180E}\u{200B}\u{200C}\u{200D}\u{2060}\u{2800}\u{FEFF}"

test "text is refused as blank exactly if each of its characters is white space" {
  with_team(team => {
    expect_text_refused(team, white_space)
    for space in white_space.chars { expect_text_refused(team, "{space}") }
    for other in near_misses.chars {
      expect_text_kept(team, "{other}")
      expect_text_kept(team, "{white_space}{other}{white_space}")
    }
  })
}

test "a name has up to 100 characters, however many bytes they take" {
  with_team(team => {
    longest = "é".repeat(100)
    for reply in send_name(team, longest) {
      expect reply.status() < 300 and reply.text_at("name") == longest
    }

    for reply in send_name(team, longest + "é") {
      expect reply.status() == 400 and reply.text_at("field") == "name"
    }
  })
}
