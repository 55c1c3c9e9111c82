import ./plan { Plan }
import ./samples { Sketch, after, behind, drawn, guide_of, named, washer }

fn flaw_after(change: fn(edit Guide)) -> Flaw? {
  var changed = washer()
  change(edit changed)
  first_flaw(changed)
}

expect first_flaw(washer()) is none

test "every name has to be defined" {
  expect flaw_after(it => it.parts["pump"] = behind("lid|hose")) == :unknown_part("hose")
  expect flaw_after(it => it.parts["pump"].seals = ["ring"]) == :unknown_seal("ring")
  expect flaw_after(it => it.parts["pump"].tests = ["spin"]) == :unknown_test("spin")
  expect flaw_after(it => it.seals["door-boot"].test = "spin") == :unknown_test("spin")
}

test "a part's ways have different names" {
  expect flaw_after(it => it.parts["pump"].ways[1].name = "rear") == :repeated_way("pump")
}

test "parts may block each other only if something leads into the circle" {
  expect first_flaw(guide_of([("a", behind("a"))])) == :out_of_reach("a")
  expect first_flaw(guide_of([("a", behind("b")), ("b", behind("a"))])) == :out_of_reach("a")
  expect first_flaw(guide_of([("a", behind("b")), ("b", behind("a|c")), ("c", behind(""))])) is none
}

// A way is behind up to two of p0 to p5. With so few, many of the guides are sound.
type Position = Int where 0 <= it < 6
data Tangle { first_way: [Position?; 2], second_way: [Position?; 2]? }

fn way_of(blockers: [Position?]) -> Text { blockers.filter_map(at => "p{try at}").join(" ") }

fn tangled(tangles: [Tangle]) -> Guide {
  var parts = List<(Id, Part)>()
  for at, tangle in tangles {
    var ways = way_of(tangle.first_way)
    if tangle.second_way is some(way) { ways += "|{way_of(way)}" }
    parts.push(("p{at}", behind(ways)))
  }

  guide_of(parts)
}

// Whether some of the parts hold each other in. This tries every set of them.
fn has_deadlock(guide: Guide) -> Bool {
  for mask in 1..(1 << guide.parts.size) {
    stuck = named(mask)
    is_held =
      stuck.all(id => guide.parts[id].ways.all(way => way.blocked_by.any(it => stuck.has(it))))
    if is_held { return true }
  }

  false
}

test "a guide is accepted unless it has a flaw, and then each of its parts has a plan" (
  tangles: [Tangle; 6],
  omits_last: Bool,
) {
  guide = tangled(if omits_last { tangles[..5] } else { tangles[..] })
  names_last = guide.parts.any((_, part) => part.ways.any(way => way.blocked_by.has("p5")))
  if omits_last and names_last {
    expect first_flaw(guide) == :unknown_part("p5")
  } else if has_deadlock(guide) {
    expect first_flaw(guide) is some(:out_of_reach(_))
  } else {
    expect first_flaw(guide) is none
    for id, _ in guide.parts {
      expect Plan(guide, after(guide, "add_target {id}")).end.new_parts.keys() == [id]
    }
  }
}

test "every drawn guide is accepted" (sketches: [Sketch; 6]) {
  expect first_flaw(drawn(sketches)) is none
}
