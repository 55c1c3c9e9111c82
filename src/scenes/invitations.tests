// Making an invitation, and joining with its code.
import json
import tasks
import server/scenarios {
  anonymous, as_user, checkpoint, count_writes_containing, day, kill, minute, power_loss, start,
  stored_rows, wait,
}
import ../main { with_server }
import ../samples { Few }
import ./helpers { can_log_in, is_refused, join, leave, log_in, new_code, set_role }

const joiners: List<Text> = ["ann", "bo"]

test "only an admin gets an invitation's code" with scenarios {
  with_server(() => {
    joined = join("ann", new_code())
    (boss, ann) = (log_in("boss"), as_user("ann").with_login(joined))
    expect anonymous().post("/invitations", "").status() == 401
    expect ann.post("/invitations", "").status() == 403

    id = joined.text_at("id")
    expect set_role(boss, id, "engineer").status() == 204
    expect ann.post("/invitations", "").status() == 403

    expect set_role(boss, id, "admin").status() == 204
    invited = ann.post("/invitations", "")
    expect invited.status() == 201
    expect invited.text_at("code").size >= 32 and invited.text_at("code") != new_code()
  })
}

test "a retried invitation makes no second code" with scenarios {
  with_server(() => {
    boss = log_in("boss").with_header("idempotency-key", "key")
    expect boss.post("/invitations", "").status() == 201
    expect is_refused(boss.post("/invitations", ""), 409, "already_done")
    expect stored_rows("invitations").size == 1
  })
}

test "no code is logged or saved" with scenarios {
  with_server(() => {
    since = checkpoint()
    code =
      log_in("boss").with_header("idempotency-key", "key").post("/invitations", "").text_at("code")
    for name in ["boss", "", "ann", "bo"] { _ = join(name, code) }
    _ = anonymous().post("/join?invitation={code}", `{"invitation":"` + code)
    wait(minute)
    expect since.was_logged("POST /invitations") and since.was_logged("POST /join")
    expect not since.was_logged(code) and count_writes_containing(code) == 0
  })
}

test "a stranger gets no account, and doesn't learn which names are taken" with scenarios {
  with_server(() => {
    refusal = anonymous().post("/join", `{"name":"eve","password":"eve password"}`)
    expect is_refused(refusal, 403, "bad_invitation")
    for body in [
      `{"name":"eve","password":"eve password","invitation":"made-up"}`,
      `{"name":"boss","password":"eve password","invitation":"made-up"}`,
      `{"name":"boss","password":"eve password"}`,
      `{"name":"eve","password":"x","invitation":""}`,
      `{"name":"eve","password":"eve password","invitation":null}`,
      `{"name":"eve","password":"eve password","invitation":7}`,
      `{"name":"eve","password":"eve password","invitation":"\u0000"}`,
      `{}`,
      "",
    ] {
      reply = anonymous().post("/join", body)
      expect reply.status() == 403 and reply.body == refusal.body
    }

    expect not can_log_in("eve")
  })
}

test "a code outlasts a refused name or password, and then admits one technician" with scenarios {
  with_server(() => {
    code = new_code()
    expect is_refused(join("boss", code), 409, "taken")
    expect is_refused(join("", code), 400, "bad_name")

    ann_with = json.object().put("name", "ann").put("invitation", code)
    weak = anonymous().post("/join", (copy ann_with).put("password", "x").finish())
    expect is_refused(weak, 400, "bad_password")

    joined = anonymous().post("/join", ann_with.put("password", "ann password").finish())
    expect joined.status() == 200 and joined.text_at("name") == "ann" and joined.int_at("role") == 0
    expect as_user("ann").with_login(joined).get("/guides").status() == 200
    expect is_refused(join("bob", code), 403, "bad_invitation")
  })
}

test "a code outlasts a restart, and stays used even once its account is deleted" with scenarios {
  with_server(() => {
    (first, second) = (new_code(), new_code())
    bob = as_user("bob").with_login(join("bob", first))
    power_loss()
    start([])

    expect is_refused(join("cy", first), 403, "bad_invitation")
    expect join("cy", second).status() == 200
    expect leave(bob).status() == 204
    expect is_refused(join("bob", first), 403, "bad_invitation")
  })
}

test "a code lasts seven days, and an old or used one is refused like any other" with scenarios {
  with_server(() => {
    (first, second) = (new_code(), new_code())
    wait(day * 7 - minute)
    expect join("ann", first).status() == 200

    wait(minute * 2)
    refusal = join("bo", second)
    expect is_refused(refusal, 403, "bad_invitation")
    for code in [first, second, "made-up"] { expect join("boss", code).body == refusal.body }
  })
}

test "a code outlasts the account of the admin who made it" with scenarios {
  with_server(() => {
    code = new_code()
    expect leave(log_in("boss")).status() == 204
    wait(minute)
    expect join("ann", code).status() == 200
  })
}

test "of two joins with one code at once, one succeeds" with scenarios {
  with_server(() => {
    code = new_code()
    replies = simulate(only: [], () => tasks.map_index(2, i => join(joiners[i], code)))
    expect replies.count(reply => reply.status() == 200) == 1
    for i, reply in replies {
      expect can_log_in(joiners[i]) != is_refused(reply, 403, "bad_invitation")
    }
  })
}

test "whatever fails, a code is used up just when it has admitted someone" with scenarios {
  with_server(() => {
    code = new_code()
    _ = simulate(() => tasks.map_index(2, i => join(joiners[i], code)))
    _ = join("cy", code)
    expect ["ann", "bo", "cy"].count(name => can_log_in(name)) == 1
  })
}

// The last test compares the server with this model, on generated happenings.

type Newcomer = ann | bo | boss

// `code` counts back from the latest that was made. One that's too far back is made up.
data Attempt { who: Newcomer, code: Few, has_good_password: Bool }

type Happening = invite | join(Attempt) | leave(Newcomer) | days_pass(Few) | restart

// Who should have an account, by rule 9 in NOTES.md and the seven days that a code lasts.
data Doorkeeper {
  names: Set<Text> = Set.of(["boss"]),
  codes: List<Text> = [],
  days_left: Map<Text, Int> = Map(),  // For each code that hasn't been used.
}

fn Doorkeeper.invite(edit self) {
  code = new_code()
  @codes.push(code)
  @days_left[code] = 7
}

fn Doorkeeper.expect_answer(edit self, attempt: Attempt) {
  (name, code) = (attempt.who.name, @codes.reversed().get(attempt.code) else "made-up")
  password = if attempt.has_good_password { "{name}+password" } else { "x" }
  reply = anonymous().post("/join", "name={name}&password={password}&invitation={code}", :form)
  if (@days_left.get(code) else 0) <= 0 {
    expect is_refused(reply, 403, "bad_invitation")
  } else if not attempt.has_good_password {
    expect reply.status() == 400
  } else if @names.has(name) {
    expect reply.status() == 409
  } else {
    expect reply.status() == 200 and reply.int_at("role") == 0
    @names.add(name)
    _ = @days_left.swap_remove(code)
  }
}

test "whatever happens, only a fresh code makes an account, and only one" (
  happenings: [Happening; 12],
) with scenarios {
  set_time_limit(120s)
  with_server(() => {
    var keeper = Doorkeeper {}
    keeper.invite()
    for happening in happenings {
      match happening {
        :invite => keeper.invite()
        :join(attempt) => keeper.expect_answer(attempt)
        :leave(who) => if who is not :boss and keeper.names.has(who.name) {
          expect leave(log_in(who.name)).status() == 204
          keeper.names.swap_remove(who.name)
        }
        :days_pass(days) => {
          wait(day * days * 2)  // An even number, so that no code is just seven days old.
          for _, edit left in keeper.days_left { left -= days * 2 }
        }
        :restart => {
          kill()
          start([])
        }
      }
    }

    for who in Newcomer.all { expect can_log_in(who.name) == keeper.names.has(who.name) }
    for at in 0..=3 {
      keeper.expect_answer(Attempt { who: :boss, code: at, has_good_password: true })
    }
  })
}
