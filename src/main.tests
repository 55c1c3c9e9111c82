// These tests run the real server on a simulated network, disk and clock.
import tasks
import server/scenarios { TestClient, anonymous, as_user, day, kill, start, wait }
import ./samples { washer_json }

const admin_settings: List<Text> = ["ADMIN_NAME=boss", "ADMIN_PASSWORD=boss password"]

fn with_server(scenario: fn()) { scenarios.run(main, settings: admin_settings, scenario) }

fn sign_up(name: Str) -> TestClient {
  as_user(name).with_login(anonymous().post("/join", "name={name}&password={name}+password", :form))
}

fn log_in(name: Str) -> TestClient {
  as_user(name)
    .with_login(anonymous().post("/login", "name={name}&password={name}+password", :form))
}

test "a technician can't publish a guide" with scenarios {
  with_server(() => {
    expect anonymous().post("/guides", washer_json()).status() == 401
    expect sign_up("ann").post("/guides", washer_json()).status() == 403
  })
}

test "guides that are published at once get a revision each, and outlast a crash" with scenarios {
  with_server(() => {
    boss = log_in("boss")
    revisions = simulate(only: [], () => {
      tasks.map_index(2, _ => boss.post("/guides", washer_json()).int_at("revision"))
    })

    expect revisions.sorted() == [1, 2]

    kill()
    start([])
    expect boss.post("/guides", washer_json()).int_at("revision") == 3
  })
}

test "an old session needs the password to delete the account" with scenarios {
  with_server(() => {
    ann = sign_up("ann")
    wait(day)
    expect ann.delete("/me").status() == 403
    expect ann.call("DELETE", "/me", `{"password":"ann password"}`).status() == 204
  })
}

test "a flawed guide is refused, with the reason" with scenarios {
  with_server(() => {
    boss = log_in("boss")
    reply = boss.post("/guides", washer_json().replace(`["drain"]`, `["spin"]`))
    expect reply.status() == 400 and reply.text_at("error") == "flawed_guide"
    expect reply.text_at("message") == "spin isn't one of the guide's tests."

    // Neither a misspelled field nor a name that's used twice may quietly drop something.
    expect boss.post("/guides", washer_json().replace("single_use", "singleuse")).status() == 400
    expect boss.post("/guides", washer_json().replace("hose-clamp", "bolts")).status() == 400
    expect boss.post("/guides", washer_json()).int_at("revision") == 1
  })
}
