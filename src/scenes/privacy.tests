// Nobody but its technician can see or change a repair, or tell anything about it.
import server/scenarios { TestClient, anonymous }
import server/two_worlds
import ../main { with_server }
import ../samples { each_kind_of_step }
import ./helpers { log_in, path_of, report, sign_up, start_repair, take_back, with_repair }

fn try_each_route(client: TestClient, path: Str) {
  _ = client.get(path)
  _ = client.get("{path}/plan")
  _ = client.get("{path}/history")
  _ = client.delete(path)
  for step in ["unfasten lid screws 2", "abandon"] { _ = report(client, path, step) }
  _ = client.delete(path)
  _ = take_back(client, path, [1], reason: "lid")
}

// two_worlds tries every word of a scene in every route, and gives up if that's too many requests.
// So these scenes log the admin in just once, and have a guide of few words.
const box_json = `{"model":"box","parts":{"lid":{"part_number":"lid",`
  + `"fasteners":{"screws":{"part_number":"screws","count":2}}}}}`

test "a repair is hidden from other technicians and from the admin" with scenarios {
  with_repair((ann, path) => {
    _ = report(ann, path, "add_target heater")
    for other in [sign_up("bo"), log_in("boss")] {
      replies = [
        other.get(path),
        other.get("{path}/plan"),
        other.get("{path}/history"),
        report(other, path, "abandon"),
        take_back(other, path, [1]),
        other.delete(path),
      ]
      expect replies.all(reply => reply.status() == 404)
    }
  })
}

test "each kind of step is refused to others, just when its technician could take it"
    with scenarios {
  with_repair((ann, path) => {
    others = [sign_up("bo"), log_in("boss")]
    for step in each_kind_of_step.split(',') {
      before = ann.get(path).body
      for other in others { expect report(other, path, step).status() == 404 }
      expect ann.get(path).body == before and report(ann, path, step).status() == 200
    }

    for other in others { expect other.delete(path).status() == 404 }
    expect ann.delete(path).status() == 204
  })
}

test "nobody else can tell that Ann has started a repair" with scenarios {
  set_time_limit(5m)
  two_worlds.run(with_server, worlds => {
    boss = log_in("boss")
    (ann, bo) = (sign_up("ann", boss), sign_up("bo", boss))
    _ = boss.post("/guides", box_json)
    own = path_of(start_repair(bo, "box", ["lid"]))
    started = worlds.secretly(
      owner: ann,
      outsiders: [bo, boss, anonymous()],
      () => start_repair(ann, "box", ["lid"]),
    )

    for other in [bo, boss] { try_each_route(other, path_of(started)) }
    try_each_route(bo, own)
  })
}

test "nobody else can tell whether Ann's repair is closed" with scenarios {
  set_time_limit(5m)
  two_worlds.run(with_server, worlds => {
    boss = log_in("boss")
    (ann, bo) = (sign_up("ann", boss), sign_up("bo", boss))
    _ = boss.post("/guides", box_json)
    path = path_of(start_repair(ann, "box", ["lid"]))
    own = path_of(start_repair(bo, "box", ["lid"]))
    _ = worlds.secretly_either(
      owner: ann,
      outsiders: [bo, boss, anonymous()],
      () => report(ann, path, "abandon"),
      () => report(ann, path, "unfasten lid screws 1"),
    )

    for other in [bo, boss] { try_each_route(other, path) }
    try_each_route(bo, own)
  })
}

test "nobody else can tell whether Ann took a step back or reported another" with scenarios {
  set_time_limit(5m)
  two_worlds.run(with_server, worlds => {
    boss = log_in("boss")
    (ann, bo) = (sign_up("ann", boss), sign_up("bo", boss))
    _ = boss.post("/guides", `{"model":"box","parts":{"lid":{"part_number":"lid"}}}`)
    paths = [ann, bo].map(technician => path_of(start_repair(technician, "box", ["lid"])))

    _ = report(ann, paths[0], "remove lid")
    _ = worlds.secretly_either(
      owner: ann,
      outsiders: [bo, boss, anonymous()],
      () => take_back(ann, paths[0], [1]),
      () => report(ann, paths[0], "replace lid"),
    )

    for other in [bo, boss] {
      for path in paths {
        _ = report(other, path, "remove lid")
        for number in 1..=2 { _ = take_back(other, path, [number]) }
        _ = other.get("{path}/history")
        _ = other.delete(path)
      }
    }
  })
}
