// Publishing and reading guides.
import json
import tasks
import server/scenarios { anonymous, kill, start }
import ../guide { Guide }
import ../main { with_server }
import ../samples { behind, guide_of, washer_json }
import ./helpers { is_refused, log_in, publish, sign_up }

test "a technician can't publish a guide" with scenarios {
  with_server(() => {
    expect anonymous().post("/guides", washer_json()).status() == 401
    expect sign_up("ann").post("/guides", washer_json()).status() == 403
  })
}

test "a flawed guide is refused, with the reason" with scenarios {
  with_server(() => {
    boss = log_in("boss")
    reply = boss.post("/guides", washer_json().replace(`["drain"]`, `["spin"]`))
    expect is_refused(reply, 400, "flawed_guide", "spin isn't one of the guide's tests.")

    // Neither a misspelled field nor a name that's used twice may quietly drop something.
    expect boss.post("/guides", washer_json().replace("single_use", "singleuse")).status() == 400
    expect boss.post("/guides", washer_json().replace("hose-clamp", "bolts")).status() == 400
    expect boss.post("/guides", washer_json()).int_at("revision") == 1
  })
}

test "a technician can list the guides and read each revision" with scenarios {
  with_server(() => {
    ann = sign_up("ann")
    publish(washer_json())
    publish(washer_json().replace("PUMP-7", "PUMP-8"))

    first = ann.get("/guides?limit=1")
    expect first.json_at("guides") == `[{"model":"wm-200","revision":1}]`
    expect ann.get("/guides?from={first.text_at("next")}").int_at("guides.0.revision") == 2
    expect ann.get("/guides/wm-200/1").text_at("parts.pump.part_number") == "PUMP-7"
    expect ann.get("/guides/wm-200/2").text_at("parts.pump.part_number") == "PUMP-8"
    expect ann.get("/guides/wm-200/3").status() == 404
    expect anonymous().get("/guides").status() == 401
  })
}

test "a guide is shown with its defaults, and a flawed one adds no revision" with scenarios {
  with_server(() => {
    (boss, bob) = (log_in("boss"), sign_up("bob"))
    box = `{"model": "box", "parts": {"lid": {"part_number": "L"}}}`
    expect boss.post("/guides", box).int_at("revision") == 1
    shown = bob.get("/guides/box/1")
    expect shown.int_at("parts.lid.minutes") == 1
    expect shown.json_at("parts.lid.ways") == `[{"name":"direct","blocked_by":[]}]`

    var twice = behind("|")
    twice.ways[1].name = twice.ways[0].name
    for (guide, why) in [
      (
        guide_of([("a", behind("b")), ("b", behind("a"))]),
        "a can never be reached, because parts block each other in a circle.",
      ),
      (guide_of([("a", twice)]), "Two ways in to a have the same name."),
    ] {
      reply = boss.post("/guides", json.encode(Guide { ..guide, model: "box" }))
      expect is_refused(reply, 400, "flawed_guide", why)
    }

    expect bob.get("/guides/box/2").status() == 404
  })
}

test "guides that are published at once get a revision each, and outlast a crash" with scenarios {
  with_server(() => {
    boss = log_in("boss")
    revisions = simulate(only: [], () => {
      tasks.map_index(2, _ => boss.post("/guides", washer_json()).int_at("revision"))
    })

    expect revisions.sorted() == [1, 2]

    kill()
    start([])
    expect boss.post("/guides", washer_json()).int_at("revision") == 3
  })
}
