// Signing up, with and without a join code.
import json
import server/scenarios { anonymous }
import ../main { with_server, with_server_stopped }
import ./helpers/clients { log_in }
import ./helpers/family { Family }

const cabin_code = "blue-cabin-door-41"

// `code` is JSON.
fn try_to_join(name: Str, code: Str?) -> scenarios.Reply {
  var body = json.object().put("name", name).put("password", "{name} password")
  if code is some(sent) { body = body.raw("join_code", sent) }
  anonymous().post("/join", body.finish())
}

const wrong_codes: [Str] = [
  `""`,
  `"blue-cabin-door-4"`,
  `"blue-cabin-door-411"`,
  `"blue-cabin-door-42"`,
  `"Blue-cabin-door-41"`,
  `" blue-cabin-door-41"`,
  `"blue-cabin-door-41\n"`,
  `"blue-cabin-door-41\u0000"`,
  `["blue-cabin-door-41"]`,
  "null",
  "true",
  "41",
]

test "while a join code is set, nobody gets an account without it" with scenarios {
  with_server(() => {
    family = Family()
    scenarios.start(["JOIN_CODE={cabin_code}"])
    invitation = Family { ..family, parent: log_in("erik") }.invite("helper")
    invitation_code = json.quote(json.parse(invitation).at("code").text())

    refused = try_to_join("mormor", none)
    expect refused.status() == 403 and refused.text_at("error") == "wrong_join_code"
    for code in wrong_codes.map(it => "{it}") + [invitation_code] {
      for name in ["mormor", "erik"] {
        reply = try_to_join(name, code)
        expect reply.status() == 403 and reply.body == refused.body
      }
    }

    form = "name=mormor&password=mormor+password"
    expect anonymous().post("/join", form, :form).status() == 403
    expect anonymous().post("/join", "no JSON").status() == 403
    expect anonymous().post("/login", form, :form).status() == 401

    taken = try_to_join("erik", json.quote(cabin_code))
    joined = anonymous().post("/join", "{form}&join_code={cabin_code}", :form)
    expect taken.status() == 409 and joined.status() == 200

    mormor = log_in("mormor")
    as_invitation =
      mormor.post("/invitations/accept", json.object().put("code", cabin_code).finish())
    expect as_invitation.status() == 404
    expect mormor.get("/households").int_at("households.size") == 0
    expect mormor.post("/invitations/accept", invitation).status() == 200
    expect mormor.get(family.home).status() == 200

    expect [refused, taken, joined, as_invitation].all(reply => not reply.contains(cabin_code))
    expect scenarios.server_log(0).all(line => not line.contains(cabin_code))
    expect scenarios.count_writes_containing(cabin_code) == 0
  })
}

test "with no join code or an empty one, whatever is sent for it is ignored" with scenarios {
  is_empty = each(false, true)
  with_server(() => {
    if is_empty { scenarios.start(["JOIN_CODE="]) }
    expect try_to_join("erik", none).status() == 200
    for at, code in [`""`, `"cabin"`, `"\u0000"`, "41"] {
      expect try_to_join("guest{at}", code).status() == 200
    }
  })
}

test "a join code under 16 characters stops the server before it opens its data" with scenarios {
  with_server_stopped(() => {
    for code in ["cabin", "å".repeat(15)] {
      ended = scenarios.run_command("JOIN_CODE={code}")
      expect ended.exit_code == 2 and ended.stderr.contains("under 16 characters")
      expect not ended.stderr.contains(code) and ended.stdout == ""
    }

    expect scenarios.count_files_containing("") == 0
    shortest = "å".repeat(16)
    scenarios.start(["JOIN_CODE={shortest}"])
    expect try_to_join("erik", json.quote(shortest)).status() == 200
    expect scenarios.count_files_containing("") > 0
  })
}
