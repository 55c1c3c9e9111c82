// The helpers that scenes on several subjects share. One that serves a single subject is at the top
// of that subject's file.
import json { Json }
import server/scenarios { Reply, TestClient, anonymous, as_user }
import ../main { with_server }
import ../samples { steps, washer_json }
import ../step { Step }

// Accounts

// Each member's password is their name and "password", as in "ann password". Where no `admin` is
// given, boss logs in again to invite them.
pub fn new_code(admin: TestClient? = none) -> Text {
  (admin else log_in("boss")).post("/invitations", "").text_at("code")
}

pub fn join(name: Str, code: Str) -> Reply {
  anonymous().post("/join", "name={name}&password={name}+password&invitation={code}", :form)
}

pub fn sign_up(name: Str, admin: TestClient? = none) -> TestClient {
  as_user(name).with_login(join(name, new_code(admin)))
}

pub fn log_in(name: Str) -> TestClient {
  as_user(name)
    .with_login(anonymous().post("/login", "name={name}&password={name}+password", :form))
}

pub fn can_log_in(name: Str) -> Bool {
  anonymous().post("/login", "name={name}&password={name}+password", :form).status() == 200
}

pub fn leave(member: TestClient) -> Reply {
  member.call("DELETE", "/me", "password={member.name}+password", :form)
}

pub fn set_role(caller: TestClient, id: Str, role: Str) -> Reply {
  caller.put("/members/{id}/role", json.object().put("role", role).finish())
}

// Guides and new repairs

// The admin publishes it.
pub fn publish(guide_json: Str) {
  expect log_in("boss").post("/guides", guide_json).status() == 201
}

// A field that's none isn't sent.
data NewRepair is Json { model: Text, targets: List<Text>, tray_size: Int?, reference: Text? }

// The model's guide has to be published already.
pub fn start_repair(
  technician: TestClient,
  model: Str = "wm-200",
  targets: List<Text> = ["pump"],
  tray_size: Int? = none,
  reference: Text? = none,
) -> Reply {
  technician.post("/repairs", json.encode(NewRepair { model, targets, tray_size, reference }))
}

pub fn path_of(started: Reply) -> Text { "/repairs/{started.text_at("id")}" }

// Most scenes begin here: the washer's guide is published, and Ann has started a repair of one of
// its parts. The scene is given her client and the repair's path.
pub fn with_repair(target: Str = "pump", scene: fn(TestClient, Str)) {
  with_server(() => {
    publish(washer_json())
    ann = sign_up("ann")
    scene(ann, path_of(start_repair(ann, targets: [target])))
  })
}

// Steps and corrections

// Reports steps that are written as in "unfasten lid screws 2, remove lid". Returns the reply to
// the last one, or to the first that's refused.
pub fn report(technician: TestClient, path: Str, script: Str) -> Reply {
  all = steps(script)
  for at, step in all {
    reply = technician.post("{path}/steps", json.encode(step))
    if at == all.size - 1 or reply.end is not :status(200) { return reply }
  }

  panic("a script has a step")
}

pub fn take_back(
  technician: TestClient,
  path: Str,
  numbers: List<Int>,
  reason: Str = "Wrong tap",
) -> Reply {
  body = json.object().put("take_back", numbers).put("reason", reason)
  technician.post("{path}/corrections", body.finish())
}

// Takes steps back, and sums up the reply, as in "returned lid screws 1" or "step_depends 3".
pub fn correct(technician: TestClient, path: Str, numbers: List<Int>) -> Text {
  reply = take_back(technician, path, numbers)
  if reply.status() == 409 {
    code = reply.text_at("error")
    return if code == "step_depends" { "{code} {reply.int_at("number")}" } else { code }
  }

  expect reply.status() == 200
  var words = "returned"
  for at in 0..reply.int_at("returned.size") {
    for field in ["part", "fastener"] { words.add(" {reply.text_at("returned.{at}.{field}")}") }
    words.add(" {reply.int_at("returned.{at}.place.compartment")}")
  }

  words
}

// Plans

// The plan's steps whose JSON contains this text.
pub fn planned_steps(technician: TestClient, path: Str, text: Str) -> List<Step> {
  plan = technician.get("{path}/plan")
  List
    .filled_by(plan.int_at("steps.size"), at => plan.json_at("steps.{at}.step"))
    .filter(step => step.contains(text))
    .map(step => json.try_decode<Step>(step) else panic("a bad step"))
}

// The plan's tests, as in "leak passed, drain due".
pub fn planned_tests(technician: TestClient, path: Str) -> Text {
  plan = technician.get("{path}/plan")
  List
    .filled_by(plan.int_at("tests.size"), at => {
      "{plan.text_at("tests.{at}.test")} {plan.text_at("tests.{at}.outcome")}"
    })
    .join(", ")
}

// Sends back each new plan's first step, and stops `steps_left` steps short of the end.
pub fn follow_plan(technician: TestClient, path: Str, steps_left: Int = 0) {
  for _ in 0..technician.get("{path}/plan").int_at("steps.size") - steps_left {
    next = technician.get("{path}/plan").json_at("steps.0.step")
    expect technician.post("{path}/steps", next).status() == 200
  }

  expect technician.get(path).text_at("status") == if steps_left == 0 { "finished" } else { "open" }
}

// Refusals

// The message is compared only if one is given.
pub fn is_refused(reply: Reply, status: Int, code: Str, message: Str? = none) -> Bool {
  reply.status() == status
    and reply.text_at("error") == code
    and (message is none or message == reply.text_at("message"))
}
