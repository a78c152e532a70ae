// Tests of the whole server, which find each route by themselves. Each feature's scenes are beside
// its module.
import server/access_test { Customer }
import server/request_search
import server/scenarios { as_user }
import ./scenes {
  ask, log_in, new_site, put_limit, put_order, register_building, send_event, send_password,
  sign_up, Site, with_server,
}

// A customer is a building's people. The shop serves every customer.
fn set_up_customer(name: Str) -> Customer {
  (manager, site) = (log_in("manager"), new_site(name))
  _ = (sign_up("{name}-former"), manager.delete("/locksmiths/{name}-former"))
  _ = (site.appoint("{name}-former"), site.remove("{name}-former"))
  _ = (ask(site.owner, site.pattern, "{name} Waiting"), site.approved_request("{name} Approved"))
  _ = (site.issue("{name}-1", "{name} Holder"), site.issue("{name}-2", "{name} Loser"))
  _ = (
    send_event(site.locksmith, "{name}-2", "lost"),
    send_event(site.owner, "{name}-2", "written-off"),
  )
  for event in ["returned", "destroyed"] { _ = send_event(site.locksmith, "{name}-2", event) }

  _ = (site.add_pattern("{name}-SLIP"), site.locksmith.delete("/patterns/{name}-SLIP"))
  _ = (site.add_pattern("{name}-NEXT"), put_order(site.owner, site.pattern, "{name}-NEXT"))
  former = Site { ..site, pattern: "{name}-OLD" }
  _ = (site.add_pattern(former.pattern), put_limit(site.owner, former.pattern, 1))
  _ = (former.issue("{name}-3", "{name} Rekeyed"), former.rekey("{name}-NEXT"))
  slip = register_building(site.locksmith, "{name} Slip", site.owner.name).text_at("id")
  _ = site.locksmith.delete("/buildings/{slip}")
  changed = send_password(sign_up("{name}-spare"), "{name}-spare password", "{name} new password")
  spare = as_user("{name}-spare").with_login(changed)
  _ = site.appoint(spare.name)
  batch = List.filled_by(2, _ => ask(site.owner, site.pattern, "{name} Batch").text_at("id"))
  _ = site.approve_together(site.signatory, batch)
  removal = site.owner.new_request("DELETE", "{site.path()}/signatories/{spare.name}", "")
  Customer {
    people: [site.owner, site.signatory],
    staff: [manager, site.locksmith],
    staff_only: [
      "/accounts",
      "/locksmiths/*",
      "/buildings",
      "DELETE /buildings/:id",
      "POST /buildings/:id/patterns",
      "DELETE /patterns/:code",
      "/patterns/:code/retire",
      "/requests/:id/issue",
      "/keys/:serial/returned",
      "/keys/:serial/destroyed",
    ],
    refused: [
      (site.signatory, "PUT DELETE /buildings/:id/signatories/* /patterns/*"),
      (site.signatory, "POST /keys/:serial/written-off"),
      (site.owner, "POST /requests/:id/approve /buildings/:id/approve"),
    ],
    leavers: [(spare, removal)],
  }
}

test "each route keeps customers apart" with scenarios {
  set_time_limit(5m)

  access_test.run(with_server, set_up_customer, [
    // An owner may appoint any account, since one person can sign for several owners.
    :shared_input("PUT /buildings/:id/signatories/:name", "name"),
    :shared_input("DELETE /buildings/:id/signatories/:name", "name"),
    // The test would hire a removed signatory, who'd then rightly see every building.
    // locksmiths.tests checks who may use this route.
    :untested("PUT /locksmiths/:name"),
  ])
}

// This fails if a generated request breaks a rule in rules.stet, causes a panic or gets a 500.
test "no sequence of requests breaks a rule" (seed: request_search.Seed) with scenarios {
  request_search.run(with_server, seed, set_up_customer)
}
