// Invitations, and joining and leaving a household.
import tasks
import server/scenarios { day, wait }
import ../main { with_server }
import ./helpers/clients { delete_account, sign_up }
import ./helpers/family { Family }

test "a member can be in 20 households and no more" with scenarios {
  with_server(() => {
    erik = sign_up("erik")
    for _ in 0..20 { _ = Family.founded_by(erik) }
    expect erik.post("/households", `{"name":"One more"}`).status() == 409
  })
}

test "an invitation works once, for a week" with scenarios {
  with_server(() => {
    (family, guests) = (Family(), [sign_up("mormor"), sign_up("sitter")])
    (code, late_code) = (family.invite("helper"), family.invite("helper"))
    expect family.parent.post("/invitations/accept", code).status() == 409
    statuses = simulate(only: [], () => {
      tasks.map_index(2, i => guests[i].post("/invitations/accept", code).status())
    })

    expect statuses.sorted() == [200, 404]
    expect family.parent.get(family.home).int_at("members.size") == 2

    wait(day * 7)
    expect sign_up("late").post("/invitations/accept", late_code).status() == 404
  })
}

test "a withdrawn invitation, or a removed parent's, lets nobody in" with scenarios {
  with_server(() => {
    family = Family()
    (anna, membership) = family.add_member("anna", "parent")
    withdrawn = family.invite("helper")
    id = family.parent.get(family.home).text_at("invitations.0.id")
    expect family.parent.delete("{family.home}/invitations/{id}").status() == 204

    spare = Family { ..family, parent: anna }.invite("parent")
    expect family.parent.delete(membership).status() == 204
    for code in [withdrawn, spare] {
      expect anna.post("/invitations/accept", code).status() == 404
    }

    expect anna.get(family.home).status() == 404
      and anna.get("/households").int_at("households.size") == 0
  })
}

test "a helper may leave, but the last parent may not" with scenarios {
  with_server(() => {
    family = Family()
    (mormor, hers) = family.add_member("mormor", "helper")
    his = "{family.home}/members/{family.parent.get(family.home).text_at("members.0.id")}"
    expect mormor.delete(his).status() == 403 and mormor.delete(family.home).status() == 403
    expect family.parent.delete(his).status() == 409
    expect mormor.delete(hers).status() == 204
    expect family.parent.delete(family.home).status() == 204
      and family.parent.get(family.home).status() == 404
  })
}

test "however a membership ends, a repeated request no longer shows the household" with scenarios {
  ending = each("is removed", "leaves", "household is deleted", "last parent is deleted")
  with_server(() => {
    family = Family()
    (sitter, code) = (sign_up("sitter"), family.invite("helper"))
    retrying = sitter.with_header("idempotency-key", "7b1c0e52-accept")
    for _ in 0..2 {
      expect retrying.post("/invitations/accept", code).contains("erik's home")
    }

    membership = "{family.home}/members/{family.parent.get(family.home).text_at("members.1.id")}"
    ended = match ending {
      "is removed" => family.parent.delete(membership)
      "leaves" => sitter.delete(membership)
      "household is deleted" => family.parent.delete(family.home)
      else => delete_account(family.parent)
    }

    wait(10s)
    expect ended.status() == 204 and sitter.get(family.home).status() == 404
    repeated = retrying.post("/invitations/accept", code)
    expect repeated.status() == 409 and not repeated.contains("erik's home")
  })
}
