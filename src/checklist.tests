test "a seal needs one replacement for each time that it's broken" {
  var checklist = Checklist()
  for _ in 0..2 { checklist.disturb("gasket", "leak") }
  checklist.fit_seal("gasket")
  expect checklist.fit_seal("gasket") fails :seal_not_disturbed("gasket")

  checklist.disturb("gasket", "leak")
  checklist.fit_seal("gasket")
  expect checklist.new_seals["gasket"] == 2 and checklist.tests["leak"] == :due
}

test "only a required test has an outcome, and the latest one counts" {
  var checklist = Checklist()
  expect checklist.record("leak", true) fails :test_not_required("leak")

  checklist.require_test("leak")
  checklist.record("leak", true)
  checklist.record("leak", false)
  expect checklist.tests["leak"] == :failed
  checklist.forget_outcomes()
  expect checklist.tests["leak"] == :due
}
