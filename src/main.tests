// Tests of the whole server, which find each route by themselves. Each feature's scenes are beside
// its module.
import server/access_test { Customer }
import server/request_search
import server/scenarios
import ./scenes { log_in, new_locksmith, register_building, sign_up, with_server }

// A customer is a building's people. The shop serves every customer.
fn set_up_customer(name: Str) -> Customer {
  (manager, locksmith) = (log_in("manager"), new_locksmith("{name}-locksmith"))
  _ = (sign_up("{name}-former"), manager.delete("/locksmiths/{name}-former"))
  owner = sign_up(name)
  _ = register_building(locksmith, "{name} House", name)
  Customer {
    people: [owner],
    staff: [manager, locksmith],
    staff_only: ["/accounts", "/locksmiths/*", "POST /buildings"],
  }
}

test "each route keeps customers apart" with scenarios {
  set_time_limit(5m)
  access_test.run(with_server, set_up_customer)
}

// This fails if a generated request breaks a rule in rules.stet, causes a panic or gets a 500.
test "no sequence of requests breaks a rule" (seed: request_search.Seed) with scenarios {
  request_search.run(with_server, seed, set_up_customer)
}
