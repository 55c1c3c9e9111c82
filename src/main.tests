// A scene runs the real server on a simulated network, disk and clock. The two here find every
// route by themselves. The rest are in scenes/, which has a file for each subject, and
// helpers.tests.
import server/access_test { Customer }
import server/request_search
import server/scenarios { TestClient, as_user }
import ./samples { each_kind_of_step, lid_off, washer_json }
import ./scenes/helpers {
  join, leave, log_in, new_code, path_of, publish, report, set_role, sign_up, start_repair,
  take_back,
}

const admin_settings: List<Text> = ["ADMIN_NAME=boss", "ADMIN_PASSWORD=boss password"]

pub fn with_server(scenario: fn()) { scenarios.run(main, settings: admin_settings, scenario) }

// A plan shows only a guide's words, so for a leak of one to be noticed, they name the customer.
// Returns the model.
fn publish_guide_naming(customer: Str) -> Text {
  model = "wm-{customer.size}{customer.bytes.sum(byte => Int(byte))}"
  publish(washer_json().replace("wm-200", model).replace("Drain the sump", "Ask {customer}"))
  model
}

// Each repair has a revision of its own, and a reference that would be noticed if it leaked.
fn new_job_of(owner: TestClient) -> Text {
  publish(washer_json())
  path_of(start_repair(owner, reference: "job of {owner.name}"))
}

// The two tests below copy these requests where they need to.
fn set_up_customer(name: Str) -> Customer {
  (owner, spare) = (sign_up(name), log_in(name))
  (open, closed, deleted) = (new_job_of(owner), new_job_of(owner), new_job_of(owner))
  _ = owner.get("/guides/wm-200/1")
  _ = report(owner, open, "{lid_off}, seize rear-panel screws 1, add_target heater")
  _ = report(owner, open, "lose lid screws 2")
  expect take_back(owner, open, [5], "slip of {name}").status() == 200
  _ = owner.get("{open}/history")
  for path in [closed, deleted] { _ = report(owner, path, "abandon") }
  _ = owner.delete(deleted)
  _ = owner.get("{path_of(start_repair(owner, publish_guide_naming(name)))}/plan")
  expect report(owner, new_job_of(owner), each_kind_of_step).text_at("status") == "finished"

  joined = join("former-{name}", new_code())
  expect set_role(log_in("boss"), joined.text_at("id"), "engineer").status() == 204
  expect leave(as_user("former-{name}").with_login(joined)).status() == 204

  Customer {
    people: [owner],
    leavers: [(spare, spare.new_request("POST", "/logout", ""))],
    staff: [log_in("boss")],
    staff_only: ["POST /guides", "POST /invitations", "GET /members", "PUT /members/:id/role"],
  }
}

test "each route keeps technicians apart" with scenarios {
  set_time_limit(5m)
  access_test.run(with_server, set_up_customer, [
    :shared("GET /guides/*"),
    :shared_input("POST /join", "invitation"),  // A fresh code admits whoever holds it.
  ])
}

test "no sequence of requests breaks a rule" (seed: request_search.Seed) with scenarios {
  request_search.run(with_server, seed, set_up_customer)
}
