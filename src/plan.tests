import ./samples { after, lid_off, lid_on, pump_off, rear_off, rear_on, steps, washer }

fn planned(script: Str) -> List<Step> {
  Plan(washer(), after(washer(), script)).steps.map(it => it.step)
}

const pump_back =
  "fit_seal pump-gasket, refit pump, fasten pump bolts 3, fasten_new pump hose-clamp 1"

test "a plan leads in, back out and through the tests" {
  expect planned("add_target pump") == steps("""
    {lid_off}, {rear_off}, {pump_off}, replace pump, {pump_back}, {rear_on}, {lid_on},
    pass_test leak, pass_test drain, finish
    """)
}

test "after a screw seizes, the plan goes another way and still returns the screws that came out" {
  seized = "add_target pump, {lid_off}, unfasten rear-panel screws 3, seize rear-panel screws 1"
  expect planned(seized) == steps("""
    unfasten door hinge-bolts 2, remove door, unfasten front-panel screws 4, remove front-panel,
    {pump_off}, replace pump, {pump_back},
    fit_seal door-boot, refit front-panel, fasten front-panel screws 4,
    refit door, fasten door hinge-bolts 2, fasten rear-panel screws 3, {lid_on},
    pass_test door-leak, pass_test leak, pass_test drain, finish
    """)
}

test "a seized screw with no way round it is drilled out and replaced" {
  expect planned("add_target lid, seize lid screws 1") == steps("""
    unfasten lid screws 1, drill_out lid screws 1, remove lid, replace lid,
    refit lid, fasten lid screws 1, fasten_new lid screws 1, finish
    """)
}

test "a bad part that's found on the way back reopens only what has been closed" {
  halfway = "{lid_off}, {rear_off}, refit rear-panel, fasten rear-panel screws 1, add_target heater"
  expect planned(halfway)[..3]
    == steps("unfasten rear-panel screws 1, remove rear-panel, unfasten heater nut 1")
}

test "if its marks leave no way in, a plan begins by lifting just those that it has to" {
  for (target, marks, lifted) in [
    ("heater", "leave_on door, leave_on rear-panel", "allow_off rear-panel"),
    ("pump", "leave_on pump", "allow_off pump"),
    ("pump", "leave_on door, leave_on front-panel, leave_on rear-panel", "allow_off rear-panel"),
    ("heater", "leave_on heater, leave_on lid", "allow_off lid, allow_off heater"),
  ] {
    expect planned("add_target {target}, {marks}") == steps(lifted) + planned("add_target {target}")
    expect planned("{marks}, add_target {target}") == planned("add_target {target}, {marks}")
  }
}

test "a mark on a part that's already off changes no plan, even if it's the target" {
  pump_out = "add_target pump, {lid_off}, {rear_off}, {pump_off}"
  expect planned("{pump_out}, leave_on lid, leave_on pump") == planned(pump_out)
}

expect planned("add_target pump, {lid_off}, drop_target pump") == steps("{lid_on}, finish")
expect planned("add_target pump, abandon").is_empty()

test "screws come back from the compartment that they went into" {
  plan = Plan(washer(), after(washer(), "add_target pump"))
  expect plan.steps.filter_map(it => it.place?.compartment) == [1, 2, 3, 3, 2, 1]
}
