// These tests run the real server on a simulated network, disk and clock.
import server/access_test { Customer }
import server/request_search
import server/scenarios { TestClient, anonymous, as_user }
import server/two_worlds
import ./samples { lid_off, washer_json }
import ./scenes/helpers {
  join, leave, log_in, new_code, path_of, publish, report, sign_up, start_repair, take_back,
  with_repair,
}

const admin_settings: List<Text> = ["ADMIN_NAME=boss", "ADMIN_PASSWORD=boss password"]

pub fn with_server(scenario: fn()) { scenarios.run(main, settings: admin_settings, scenario) }

test "a repair is hidden from other technicians and from the admin" with scenarios {
  with_repair((ann, path) => {
    _ = report(ann, path, "add_target heater")
    for other in [sign_up("bo"), log_in("boss")] {
      replies = [
        other.get(path),
        other.get("{path}/plan"),
        other.get("{path}/history"),
        report(other, path, "abandon"),
        take_back(other, path, [1]),
        other.delete(path),
      ]
      expect replies.all(reply => reply.status() == 404)
    }
  })
}

// A plan shows only a guide's words, so for a leak of one to be noticed, they name the customer.
// Returns the model.
fn publish_guide_naming(customer: Str) -> Text {
  model = "wm-{customer.size}{customer.bytes.sum(byte => Int(byte))}"
  publish(washer_json().replace("wm-200", model).replace("Drain the sump", "Ask {customer}"))
  model
}

const each_kind_of_step = """
  drop_target pump, add_target lid, seize lid screws 2, free lid screws 1, drill_out lid screws 1,
  unfasten lid screws 1, remove lid, replace lid, unfasten rear-panel screws 4, remove rear-panel,
  unfasten heater nut 1, remove heater, lose heater nut 1, fit_seal heater-gasket,
  spoil_seal heater-gasket, fit_seal heater-gasket, refit heater,
  fasten_new heater nut 1, refit rear-panel, fasten rear-panel screws 4, refit lid,
  fasten lid screws 1, fasten_new lid screws 1, fail_test leak, pass_test leak,
  leave_on door, allow_off door, finish
  """

test "each kind of step is refused to others, just when its technician could take it"
    with scenarios {
  with_repair((ann, path) => {
    others = [sign_up("bo"), log_in("boss")]
    for step in each_kind_of_step.split(',') {
      before = ann.get(path).body
      for other in others { expect report(other, path, step).status() == 404 }
      expect ann.get(path).body == before and report(ann, path, step).status() == 200
    }

    for other in others { expect other.delete(path).status() == 404 }
    expect ann.delete(path).status() == 204
  })
}

// The tests below find each route by themselves, and copy these requests where they need to.
fn set_up_customer(name: Str) -> Customer {
  (owner, spare) = (sign_up(name), log_in(name))
  [open, closed, deleted, finished] = List.filled_by(4, _ => {
    publish(washer_json())
    path_of(start_repair(owner, reference: "job of {name}"))
  }) else panic("there are four")

  _ = owner.get("/guides/wm-200/1")
  _ = report(owner, open, "{lid_off}, seize rear-panel screws 1, add_target heater")
  _ = report(owner, open, "lose lid screws 2")
  expect take_back(owner, open, [5], "slip of {name}").status() == 200
  _ = owner.get("{open}/history")
  for path in [closed, deleted] { _ = report(owner, path, "abandon") }
  _ = owner.delete(deleted)
  _ = owner.get("{path_of(start_repair(owner, publish_guide_naming(name)))}/plan")
  expect report(owner, finished, each_kind_of_step).text_at("status") == "finished"

  joined = join("former-{name}", new_code())
  role_path = "/members/{joined.text_at("id")}/role"
  expect log_in("boss").put(role_path, `{"role":"engineer"}`).status() == 204
  expect leave(as_user("former-{name}").with_login(joined)).status() == 204

  Customer {
    people: [owner],
    leavers: [(spare, spare.new_request("POST", "/logout", ""))],
    staff: [log_in("boss")],
    staff_only: ["POST /guides", "POST /invitations", "GET /members", "PUT /members/:id/role"],
  }
}

test "each route keeps technicians apart" with scenarios {
  set_time_limit(5m)
  access_test.run(with_server, set_up_customer, [
    :shared("GET /guides/*"),
    :shared_input("POST /join", "invitation"),  // A fresh code admits whoever holds it.
  ])
}

test "no sequence of requests breaks a rule" (seed: request_search.Seed) with scenarios {
  request_search.run(with_server, seed, set_up_customer)
}

fn try_each_route(client: TestClient, path: Str) {
  _ = client.get(path)
  _ = client.get("{path}/plan")
  _ = client.get("{path}/history")
  _ = client.delete(path)
  for step in ["unfasten lid screws 2", "abandon"] { _ = report(client, path, step) }
  _ = client.delete(path)
  _ = take_back(client, path, [1], reason: "lid")
}

// two_worlds tries every word of a scene in every route, and gives up if that's too many requests.
// So these scenes log the admin in just once, and have a guide of few words.
const box_json = `{"model":"box","parts":{"lid":{"part_number":"lid",`
  + `"fasteners":{"screws":{"part_number":"screws","count":2}}}}}`

test "nobody else can tell that Ann has started a repair" with scenarios {
  set_time_limit(5m)
  two_worlds.run(with_server, worlds => {
    boss = log_in("boss")
    (ann, bo) = (sign_up("ann", boss), sign_up("bo", boss))
    _ = boss.post("/guides", box_json)
    own = path_of(start_repair(bo, "box", ["lid"]))
    started = worlds.secretly(
      owner: ann,
      outsiders: [bo, boss, anonymous()],
      () => start_repair(ann, "box", ["lid"]),
    )

    for other in [bo, boss] { try_each_route(other, path_of(started)) }
    try_each_route(bo, own)
  })
}

test "nobody else can tell whether Ann's repair is closed" with scenarios {
  set_time_limit(5m)
  two_worlds.run(with_server, worlds => {
    boss = log_in("boss")
    (ann, bo) = (sign_up("ann", boss), sign_up("bo", boss))
    _ = boss.post("/guides", box_json)
    path = path_of(start_repair(ann, "box", ["lid"]))
    own = path_of(start_repair(bo, "box", ["lid"]))
    _ = worlds.secretly_either(
      owner: ann,
      outsiders: [bo, boss, anonymous()],
      () => report(ann, path, "abandon"),
      () => report(ann, path, "unfasten lid screws 1"),
    )

    for other in [bo, boss] { try_each_route(other, path) }
    try_each_route(bo, own)
  })
}

test "nobody else can tell whether Ann took a step back or reported another" with scenarios {
  set_time_limit(5m)
  two_worlds.run(with_server, worlds => {
    boss = log_in("boss")
    (ann, bo) = (sign_up("ann", boss), sign_up("bo", boss))
    _ = boss.post("/guides", `{"model":"box","parts":{"lid":{"part_number":"lid"}}}`)
    paths = [ann, bo].map(technician => path_of(start_repair(technician, "box", ["lid"])))

    _ = report(ann, paths[0], "remove lid")
    _ = worlds.secretly_either(
      owner: ann,
      outsiders: [bo, boss, anonymous()],
      () => take_back(ann, paths[0], [1]),
      () => report(ann, paths[0], "replace lid"),
    )

    for other in [bo, boss] {
      for path in paths {
        _ = report(other, path, "remove lid")
        for number in 1..=2 { _ = take_back(other, path, [number]) }
        _ = other.get("{path}/history")
        _ = other.delete(path)
      }
    }
  })
}
