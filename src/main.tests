// These tests run the real server on a simulated network, disk and clock.
import server/access_test { Customer }
import server/request_search
import server/scenarios { day, wait }
import ./clients { found_household, log_in, sign_up }

fn with_server(scenario: fn()) { scenarios.run(main, scenario) }

test "a member can be in 20 households and no more" with scenarios {
  with_server(() => {
    erik = sign_up("erik")
    for _ in 0..20 { _ = found_household(erik) }
    expect erik.post("/households", `{"name":"One more"}`).status() == 409
  })
}

test "an old session needs the password to delete the account" with scenarios {
  with_server(() => {
    erik = sign_up("erik")
    wait(day)
    expect erik.delete("/me").status() == 403
    expect erik.call("DELETE", "/me", `{"password":"erik password"}`).status() == 204
  })
}

// Creates one household. The tests that use this find each route by themselves.
fn set_up_customer(name: Str) -> Customer {
  (parent, spare) = (sign_up(name), log_in(name))
  _ = found_household(parent)
  Customer { people: [parent], leavers: [(spare, spare.new_request("POST", "/logout", ""))] }
}

test "each route keeps households apart" with scenarios {
  set_time_limit(5m)
  access_test.run(with_server, set_up_customer)
}

test "no sequence of requests breaks a rule" (seed: request_search.Seed) with scenarios {
  request_search.run(with_server, seed, set_up_customer)
}
