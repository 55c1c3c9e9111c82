// Marking a part to be left on, and lifting its mark.
import json
import tasks
import server/scenarios { TestClient, power_loss, start }
import ../guide { Id, Part }
import ../main { with_server }
import ../samples { behind, guide_of, lid_off, rear_off, steps }
import ./helpers {
  correct, follow_plan, is_refused, path_of, planned_steps, planned_tests, publish, report, sign_up,
  start_repair, take_back, with_repair,
}

fn takes_off(technician: TestClient, path: Str, parts: Str) -> Bool {
  removals = parts.words().map(part => "remove {part}")
  planned_steps(technician, path, `"remove"`) == steps(removals.join(","))
}

// The compartment that the plan gives for this step.
fn planned_compartment(technician: TestClient, path: Str, words: Str) -> Int {
  at = planned_steps(technician, path, "").find(steps(words)[0]) else panic("it isn't planned")
  technician.get("{path}/plan").int_at("steps.{at}.place.compartment")
}

test "a part can be marked twice, and one step lifts its mark" with scenarios {
  with_repair((ann, path) => {
    first_plan = ann.get("{path}/plan").body
    expect ann.get(path).json_at("left_on") == "[]"
    for number in 1..=2 {
      expect report(ann, path, "leave_on rear-panel").int_at("number") == number
    }

    expect ann.get(path).json_at("left_on") == `["rear-panel"]`
    expect report(ann, path, "allow_off rear-panel").int_at("number") == 3
    expect ann.get(path).json_at("left_on") == "[]" and ann.get("{path}/plan").body == first_plan

    expect is_refused(report(ann, path, "allow_off rear-panel"), 409, "not_left_on")
    expect is_refused(report(ann, path, "leave_on drum"), 400, "unknown_part")

    listed = ann.get("{path}/history")
    expect listed.int_at("steps.size") == 3
    expect listed.json_at("steps.0.step") == `{"action":"leave_on","part":"rear-panel"}`
    expect listed.json_at("steps.2.step") == `{"action":"allow_off","part":"rear-panel"}`
  })
}

test "marking parts leaves the tests passed" with scenarios {
  with_repair(target: "heater", (ann, path) => {
    follow_plan(ann, path, steps_left: 1)
    _ = report(ann, path, "leave_on front-panel, leave_on door")
    expect ann.get(path).json_at("left_on") == `["front-panel","door"]`
    expect ann.get(path).json_at("tests") == `{"leak":"passed","insulation":"passed"}`
    expect planned_tests(ann, path) == "leak passed, insulation passed"
    expect ann.get("{path}/plan").int_at("steps.size") == 1
    expect ann.get("{path}/plan").text_at("steps.0.step.action") == "finish"

    expect is_refused(report(ann, path, "finish, allow_off door"), 409, "closed")
  })
}

test "a mark outlasts a restart, and can be taken back like any step" with scenarios {
  with_repair((ann, path) => {
    _ = report(ann, path, "leave_on rear-panel, {lid_off}")
    power_loss()
    start([])
    expect takes_off(ann, path, "door front-panel pump")

    expect take_back(ann, path, [1]).body == `{"returned":[]}`
    expect ann.get(path).json_at("left_on") == "[]" and takes_off(ann, path, "rear-panel pump")
    expect report(ann, path, "leave_on door, allow_off door").int_at("number") == 5
    expect correct(ann, path, [4]) == "step_depends 5"
    expect correct(ann, path, [5]) == "returned" and ann.get(path).json_at("left_on") == `["door"]`
  })
}

test "of two steps that lift one mark at once, only one is taken, and no other mark is lost"
    with scenarios {
  with_repair((ann, path) => {
    _ = report(ann, path, "leave_on door")
    rivals = ["allow_off door", "allow_off door", "leave_on heater"]
    statuses =
      simulate(only: [], () => tasks.map_index(3, i => report(ann, path, rivals[i]).status()))
    expect statuses.sorted() == [200, 200, 409] and ann.get(path).json_at("left_on") == `["heater"]`
  })
}

test "the plan goes by the front if the rear panel is to be left on" with scenarios {
  with_repair((ann, path) => {
    expect ann.post("{path}/steps", `{"action": "leave_on", "part": "rear-panel"}`).body
      == `{"number":1,"status":"open"}`
    expect ann.get(path).json_at("left_on") == `["rear-panel"]`

    plan = ann.get("{path}/plan")
    expect takes_off(ann, path, "lid door front-panel pump")
    expect plan.json_at("replacements").contains("BOOT-4")
    expect plan.json_at("tests").contains("door-leak")
    expect plan.json_at("is_best") == "true" and not plan.contains("rear-panel")
    follow_plan(ann, path)
  })
}

test "the plan drills sooner than take off a marked part" with scenarios {
  with_repair((ann, path) => {
    _ = report(ann, path, "{lid_off}, seize rear-panel screws 1")
    expect takes_off(ann, path, "door front-panel pump")

    _ = report(ann, path, "leave_on door")
    expect planned_steps(ann, path, "")[..2]
      == steps("unfasten rear-panel screws 3, drill_out rear-panel screws 1")
    expect takes_off(ann, path, "rear-panel pump")
    needed = ann.get("{path}/plan").json_at("replacements")
    expect needed.contains(`"T20-12","needed":1,`) and not needed.contains("BOOT-4")
  })
}

test "a marked part's loose screws go back before it's covered" with scenarios {
  with_repair((ann, path) => {
    _ = report(ann, path, "{lid_off}, unfasten rear-panel screws 2, leave_on rear-panel")
    expect takes_off(ann, path, "door front-panel pump")
    expect planned_steps(ann, path, "rear-panel") == steps("fasten rear-panel screws 2")
    expect planned_compartment(ann, path, "fasten rear-panel screws 2") == 2

    in_order = steps("fasten rear-panel screws 2, refit lid")
    expect planned_steps(ann, path, "").filter(step => in_order.has(step)) == in_order
  })
}

test "a marked part that's taken off anyway keeps its mark, and goes back" with scenarios {
  with_repair((ann, path) => {
    expect report(ann, path, "leave_on rear-panel, {lid_off}, {rear_off}").int_at("number") == 5
    expect ann.get(path).json_at("left_on") == `["rear-panel"]`
    expect takes_off(ann, path, "pump")
    expect planned_steps(ann, path, "rear-panel")
      == steps("refit rear-panel, fasten rear-panel screws 4")
    expect planned_compartment(ann, path, "fasten rear-panel screws 4") == 2
  })
}

test "a second bad part that's only behind a marked one still gets a plan, which says why"
    with scenarios {
  with_repair((ann, path) => {
    expect report(ann, path, "leave_on rear-panel, leave_on door, drop_target pump").status() == 200
    expect report(ann, path, "add_target heater").status() == 200
    expect ann.get("{path}/plan").text_at("steps.0.text")
      == "The repair can't be finished with every marked part on. Allow rear-panel off."
    expect ann.get(path).json_at("left_on") == `["rear-panel","door"]`

    follow_plan(ann, path)
    expect ann.get(path).json_at("left_on") == `["door"]`
  })
}

test "a plan whose search is cut short still lifts no mark that it needn't" with scenarios {
  set_time_limit(120s)
  var parts: List<(Id, Part)> = [
    ("a", behind("", 10)),
    ("b", behind("")),
    ("x", behind("b|a")),
    ("y", behind("a")),
  ]
  var targets: List<Text> = ["x"]
  for n in 0..=each(18, 23) {
    parts.extend([("l{n}", behind("")), ("r{n}", behind("")), ("t{n}", behind("l{n}|r{n}"))])
    targets.push("t{n}")
  }

  with_server(() => {
    ann = sign_up("ann")
    publish(json.encode(guide_of(copy parts)))
    path = path_of(start_repair(ann, "sample", targets + ["y"]))
    _ = report(ann, path, "leave_on a, leave_on b")
    expect planned_steps(ann, path, "allow_off") == steps("allow_off a")
    expect planned_steps(ann, path, `"b"`).is_empty()
    expect ann.get("{path}/plan").json_at("is_best") == "false"

    follow_plan(ann, path)
    expect ann.get(path).json_at("left_on") == `["b"]`
  })
}
