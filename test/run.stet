// Runs the built server on real sockets and files, with guides as large as its limits allow. The
// program's path is in PROGRAM, a free port in PORT, and its address in URL.
import exec
import json { Json }
import settings
import unix
import web

data Login is Json { name: Text, password: Text }
data Session is Json { token: Text }
data Edition is Json { revision: Int }
data Started is Json { id: Text }
data Receipt is Json { number: Int, status: Text }
data Instruction { step: json.RawJson }
data Plan is Json { is_best: Bool, steps: List<Instruction> }

data Correction is Json { take_back: List<Int>, reason: Text = "Wrong tap" }
data Corrected is Json { returned: List<json.RawJson> }

data Way { name: Text, blocked_by: List<Text> }
data Fastener { part_number: Text = "S", count: Int = 1_000 }
data Part { part_number: Text = "P", ways: List<Way>, fasteners: Map<Text, Fastener> = Map() }
data Guide is Json { model: Text, parts: Map<Text, Part> }

const part_count = 500
const target_count = 50
const history_size = 17_000
const admin = Login { name: "boss", password: "a long password" }

// Starts the server, and waits until it says that it's ready.
fn start() -> exec.Child {
  program = settings.program("PROGRAM") else panic("PROGRAM isn't set")
  options = exec.Start {
    output: :pipe,
    error: :inherit,
    overrides: exec.any_environment(),
    settings: [
      exec.EnvVar { name: "ADMIN_NAME", value: "boss" },
      exec.EnvVar { name: "ADMIN_PASSWORD", value: "a long password" },
    ],
  }

  :started(server) = exec.start(program, options) else panic("the server didn't start")
  if Exec.stream(server, :output)?.next() is none { panic("the server didn't start") }
  server
}

// The longest plan: each part is behind the one before, and has all the fasteners that it may.
fn deep_part(at: Int) -> Part {
  var part = Part {
    ways: [Way { name: "in", blocked_by: if at == 0 { [] } else { ["{at - 1}"] } }],
  }

  for set in 0..16 { part.fasteners["{set}"] = Fastener {} }
  part
}

// A hard search, in a body of nearly 1 MiB: eight ways in, through different mixes of parts.
fn tangled_part(at: Int) -> Part {
  Part {
    ways: List.filled_by(8, way => {
      blockers = List.filled_by(38, index => at - 1 - (index * (way + 2) + way) % 61)
      Way { name: "{way}", blocked_by: blockers.filter(it => it >= 0).map(it => "{it}") }
    }),
  }
}

fn outer_part() -> Part {
  Part {
    ways: [Way { name: "in", blocked_by: [] }],
    fasteners: Map.of_pairs([("screws", Fastener {})]),
  }
}

// Publishes a guide, starts a repair of its innermost parts, and returns the repair's id.
fn start_repair(api: web.Client, model: Str, part_at: fn(Int) -> Part) -> Text {
  parts = Map.of_pairs(List.filled_by(part_count, at => ("{at}", part_at(at))))
  _ = api.post_json<Edition>("/guides", json.encode(Guide { model, parts }))
  targets = List.filled_by(target_count, at => "{part_count - 1 - at}")
  api.post_json<Started>(
    "/repairs",
    json.object().put("model", model).put("targets", targets).finish(),
  ).id
}

// Takes a screw out and puts it back over and over, and then takes back the first 48 steps and the
// last.
fn correct_long_history(api: web.Client) {
  id = start_repair(api, "long", _ => outer_part())
  for number in 1..=history_size {
    step = json.object()
      .put("action", if number % 2 == 1 { "unfasten" } else { "fasten" })
      .put("part", "0")
      .put("fastener", "screws")
      .put("count", 1)
    if api.post_json<Receipt>("/repairs/{id}/steps", step.finish()).number != number {
      panic("a step has the wrong number")
    }
  }

  correction = Correction { take_back: List.filled_by(48, at => at + 1) + [history_size] }
  began = Clock.monotonic()
  corrected = api.post_json<Corrected>("/repairs/{id}/corrections", json.encode(correction))
  if Clock.monotonic() - began >= 1s { panic("the correction was too slow") }
  if corrected.returned.size != 1 { panic("the screw didn't return to the tray") }
}

fn mark_every_part(api: web.Client, id: Str) {
  for at in 0..part_count {
    step = json.object().put("action", "leave_on").put("part", "{at}")
    _ = api.post_json<Receipt>("/repairs/{id}/steps", step.finish())
  }
}

// Each part has to come off, so the plan lifts every mark and is otherwise as it was.
fn plan_past_marks(api: web.Client) {
  id = start_repair(api, "marked", deep_part)
  unmarked = api.get_json<Plan>("/repairs/{id}/plan").steps
  mark_every_part(api, id)
  marked = api.get_json<Plan>("/repairs/{id}/plan").steps
  if marked[part_count..] != unmarked { panic("the marks changed the rest of the plan") }
}

fn main() {
  url = settings.url("URL") else panic("URL isn't set")
  var api = web.Client { site: web.site(url) }, server = start()
  token = api.post_json<Session>("/login", json.encode(admin)).token
  api.auth = web.bearer_from_secret(copy token, url)

  tangled = start_repair(api, "tangled", tangled_part)
  if api.get_json<Plan>("/repairs/{tangled}/plan").is_best { panic("the search wasn't cut short") }

  mark_every_part(api, tangled)
  if not api.get_json<Plan>("/repairs/{tangled}/plan").steps[0].step.text().contains("allow_off") {
    panic("the plan doesn't begin by lifting a mark")
  }

  plan_past_marks(api)

  // A part takes 17 steps each way, a target takes one more, and the last step is to finish.
  deep = start_repair(api, "deep", deep_part)
  steps = api.get_json<Plan>("/repairs/{deep}/plan").steps
  if steps.size != part_count * 34 + target_count + 1 { panic("the plan has the wrong length") }
  for next in steps[..100] {
    _ = api.post_json<Receipt>("/repairs/{deep}/steps", next.step.text())
  }

  correct_long_history(api)

  _ = exec.stop(server, :kill, 0s)
  server = start()
  if api.get_json<Plan>("/repairs/{deep}/plan").steps != steps[100..] { panic("steps were lost") }

  // On Windows, :term is a kill.
  stopped = exec.stop(server, :term, 10s)
  if stopped is not :exited(0) and Process.system() is not :windows {
    panic("the server didn't stop cleanly")
  }
}
