import ./samples { behind, guide_of, washer }

fn flaw_after(change: fn(edit Guide)) -> Flaw? {
  var changed = washer()
  change(edit changed)
  first_flaw(changed)
}

expect first_flaw(washer()) is none

test "every name has to be defined" {
  expect flaw_after(it => it.parts["pump"] = behind("lid|hose")) == :unknown_part("hose")
  expect flaw_after(it => it.parts["pump"].seals = ["ring"]) == :unknown_seal("ring")
  expect flaw_after(it => it.parts["pump"].tests = ["spin"]) == :unknown_test("spin")
  expect flaw_after(it => it.seals["door-boot"].test = "spin") == :unknown_test("spin")
}

test "a part's ways have different names" {
  expect flaw_after(it => it.parts["pump"].ways[1].name = "rear") == :repeated_way("pump")
}

test "parts may block each other only if something leads into the circle" {
  expect first_flaw(guide_of([("a", behind("a"))])) == :out_of_reach("a")
  expect first_flaw(guide_of([("a", behind("b")), ("b", behind("a"))])) == :out_of_reach("a")
  expect first_flaw(guide_of([("a", behind("b")), ("b", behind("a|c")), ("c", behind(""))])) is none
}
