// Following a plan, and how it changes as a repair goes on.
import server/scenarios { kill, start }
import ../samples { lid_off }
import ./helpers { follow_plan, path_of, planned_tests, report, start_repair, with_repair }

test "sending back each plan's first step finishes the repair" with scenarios {
  with_repair((ann, path) => {
    follow_plan(ann, path)
    expect ann.get(path).json_at("tests") == `{"leak":"passed","drain":"passed"}`
  })
}

test "a plan that's fetched just once can be sent back to its end" with scenarios {
  with_repair(target: each("pump", "heater"), (ann, path) => {
    plan = ann.get("{path}/plan")
    for at in 0..plan.int_at("steps.size") {
      expect ann.post("{path}/steps", plan.json_at("steps.{at}.step")).status() == 200
    }

    expect ann.get(path).text_at("status") == "finished"
  })
}

test "a plan goes on to a second tray when the first is full" with scenarios {
  with_repair((ann, _) => {
    plan = ann.get("{path_of(start_repair(ann, tray_size: 2))}/plan")
    places = List
      .filled_by(plan.int_at("steps.size"), at => "steps.{at}")
      .filter(step => plan.json_at(step).contains(`"place"`))
      .map(step => (plan.int_at("{step}.place.tray"), plan.int_at("{step}.place.compartment")))
    expect places == [(1, 1), (1, 2), (2, 1), (2, 1), (1, 2), (1, 1)]
  })
}

test "the plan and the counts follow a seized screw, and outlast a crash" with scenarios {
  with_repair((ann, path) => {
    expect ann.get("{path}/plan").text_at("steps.0.text") == """
      Read this before you loosen lid: Unplug the machine. Slide the lid back, then lift it.
      Move the screws (2 x T20-12) from lid to tray 1, compartment 1.
      """

    _ = report(ann, path, "{lid_off}, unfasten rear-panel screws 3, seize rear-panel screws 1")
    kill()
    start([])

    expect ann.get("{path}/plan").text_at("steps.0.step.part") == "door"
    expect ann.get("{path}/plan").json_at("replacements").contains("BOOT-4")
    expect ann.get("{path}/plan").text_at("tests.0.test") == "door-leak"
    shown = ann.get(path)
    expect shown.text_at("status") == "open" and shown.json_at("parts_off") == `["lid"]`
    expect shown.int_at("fasteners.1.in_tray") == 3 and shown.int_at("fasteners.1.seized") == 1
    expect shown.int_at("fasteners.1.place.compartment") == 2
  })
}

test "a plan shows a test as passed only while it won't run it again" with scenarios {
  with_repair((ann, path) => {
    follow_plan(ann, path, steps_left: 1)
    expect planned_tests(ann, path) == "leak passed, drain passed"
    _ = report(ann, path, "add_target heater")
    expect planned_tests(ann, path) == "leak due, drain due, insulation due"
    expect ann.get(path).json_at("tests") == `{"leak":"passed","drain":"passed"}`
    _ = report(ann, path, "drop_target heater")
    expect planned_tests(ann, path) == "leak passed, drain passed"
    expect ann.get("{path}/plan").int_at("steps.size") == 1
    expect ann.get("{path}/plan").text_at("steps.0.step.action") == "finish"

    _ = report(ann, path, "fail_test leak")
    expect planned_tests(ann, path) == "leak failed, drain passed"
    _ = report(ann, path, "add_target heater")
    expect planned_tests(ann, path) == "leak failed, drain due, insulation due"
    _ = report(ann, path, "abandon")
    expect planned_tests(ann, path) == "leak failed, drain passed"
    expect ann.get("{path}/plan").int_at("steps.size") == 0
  })
}
