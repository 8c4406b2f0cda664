// Deleting an account, and what becomes of its households.
import server/scenarios { day, set_disk_fault, wait }
import ../main { with_server }
import ./helpers/clients { check_off, delete_account, log_in, sign_up }
import ./helpers/families { elsas_family, sportlov_family, sportlov_trip }
import ./helpers/family { Family, week_for }

test "an old session needs the password to delete the account" with scenarios {
  with_server(() => {
    erik = sign_up("erik")
    wait(day)
    expect erik.delete("/me").status() == 403
    expect erik.call("DELETE", "/me", `{"password":"erik password"}`).status() == 204
  })
}

test "a new session needs the password too, and is refused as an old one is" with scenarios {
  has_logged_in = each(false, true)
  with_server(() => {
    family = sportlov_family()
    trip = family.save(sportlov_trip)
    erik = if has_logged_in { log_in("erik") } else { family.parent }
    bodies = [`{"password":"wrong password"}`, ""]
    at_once = bodies.map(body => erik.call("DELETE", "/me", body))
    expect at_once.map(reply => reply.status()) == [403, 403]

    // Setting the clock back makes the session seem newer still.
    for by in [-1h, day] {
      scenarios.move_clock(by)
      expect bodies.map(body => erik.call("DELETE", "/me", body).body) == at_once.map(it => it.body)
    }

    expect erik.get(trip).status() == 200
    expect delete_account(log_in("erik")).status() == 204
    expect erik.get(trip).status() == 401
  })
}

test "others can write while a deleted account's households are being removed" with scenarios {
  with_server(() => {
    (erik, mormor) = (sign_up("erik"), sign_up("mormor"))
    hers = Family.founded_by(mormor)
    for _ in 0..8 {
      code = Family.founded_by(erik).invite("helper")
      expect mormor.post("/invitations/accept", code).status() == 200
    }

    set_disk_fault(:slow(100ms))
    expect delete_account(erik).status() == 204
    var left = List<Int>()
    for _ in 0..20 {
      hers.define("people/p{left.size}", `{"name":"P"}`)
      left.push(mormor.get("/households").int_at("households.size") - 1)
    }

    expect left.any(count => 0 < count < 8) and left.last() == 0
  })
}

test "a deleted parent's invitation ends at once, and her check marks stay" with scenarios {
  with_server(() => {
    family = elsas_family(diapers: 12)
    trip = family.save(week_for("elsa", 1))
    (anna, _) = family.add_member("anna", "parent")
    expect check_off(anna, trip, "elsa diapers elsa", 4).status() == 204
    (sitter, invitation) = (sign_up("sitter"), Family { ..family, parent: anna }.invite("helper"))
    expect delete_account(anna).status() == 204
    expect sitter.post("/invitations/accept", invitation).status() == 404

    wait(10s)
    household = family.parent.get(family.home)
    expect household.int_at("members.size") == 1 and household.text_at("members.0.name") == "erik"
    list = family.parent.get(trip)
    expect list.int_at("bags.0.lines.0.packed") == 4 and not list.contains("checked_by")
  })
}
