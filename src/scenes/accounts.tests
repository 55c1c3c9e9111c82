// Roles, the list of members, logging out, and deleting an account.
import json
import server/scenarios { TestClient, anonymous, day, kill, move_clock, start, stored_rows, wait }
import ../main { with_server }
import ../samples { washer_json }
import ./helpers {
  can_log_in, is_refused, join, leave, log_in, new_code, set_role, sign_up, with_repair,
}

// None of these has Ann's password.
const wrong_bodies: List<Text> = [
  "",
  `{}`,
  `{"password":""}`,
  `{"password":null}`,
  `{"password":7}`,
  `{"password":["ann password"]}`,
  `{"password": "not my password"}`,
  `{"password":"boss password"}`,
  `{"password":"Ann password"}`,
  `{"password":"ann password "}`,
  `{"password":"ann password\u0000"}`,
]

// The members whom an admin is shown, as in "ann technician". Each page has `limit`.
fn listed_members(admin: TestClient, limit: Int = 50) -> List<Text> {
  var lines = List<Text>(), from = ""
  loop {
    page = admin.get("/members?limit={limit}&from={from}")
    expect page.status() == 200 and page.int_at("members.size") <= limit
    for at in 0..page.int_at("members.size") {
      lines.push("{page.text_at("members.{at}.name")} {page.text_at("members.{at}.role")}")
    }

    if not page.body.contains(`"next"`) { return lines }
    from = page.text_at("next")
  }
}

test "only an admin appoints and dismisses engineers" with scenarios {
  with_server(() => {
    (eve_id, bo_id) = (join("eve", new_code()).text_at("id"), join("bo", new_code()).text_at("id"))
    (boss, eve) = (log_in("boss"), log_in("eve"))

    expect set_role(eve, eve_id, "engineer").status() == 403
    expect set_role(boss, eve_id, "engineer").status() == 204
    expect eve.post("/guides", washer_json()).status() == 201
    expect set_role(eve, bo_id, "engineer").status() == 403

    expect set_role(boss, eve_id, "technician").status() == 204
    expect eve.post("/guides", washer_json()).status() == 403
  })
}

test "an engineer is told what only an admin can do, and a technician isn't" with scenarios {
  with_server(() => {
    (boss, ann, bob) = (log_in("boss"), sign_up("ann"), sign_up("bob"))
    listed = boss.get("/members")
    bob_id = listed.text_at("members.2.id")
    expect set_role(boss, listed.text_at("members.1.id"), "engineer").status() == 204

    invited = ann.post("/invitations", "")
    expect is_refused(invited, 403, "forbidden", "Only an admin can invite someone.")
    appointed = set_role(ann, bob_id, "engineer")
    expect is_refused(appointed, 403, "forbidden", "Only an admin can set roles.")
    expect set_role(ann, bob_id, "king").status() == 400
    for reply in [
      ann.get("/members"),
      bob.post("/invitations", ""),
      set_role(bob, bob_id, "engineer"),
      bob.get("/members"),
      set_role(bob, bob_id, "king"),
    ] {
      expect is_refused(reply, 403, "forbidden", "this isn't allowed")
    }
  })
}

test "nobody can set an admin's role" with scenarios {
  with_server(() => {
    (boss, ann, _) = (log_in("boss"), sign_up("ann"), sign_up("bob"))
    before = boss.get("/members")
    (boss_id, ann_id) = (before.text_at("members.0.id"), before.text_at("members.1.id"))
    expect set_role(boss, "nobody", "engineer").status() == 404
    expect set_role(boss, ann_id, "admin").status() == 204
    for (caller, id) in [(boss, ann_id), (boss, boss_id), (ann, boss_id)] {
      expect is_refused(set_role(caller, id, "technician"), 403, "outranked")
    }

    expect listed_members(ann) == ["boss admin", "ann admin", "bob technician"]
  })
}

test "an admin finds an engineer's id in the list of members, and dismisses her" with scenarios {
  with_server(() => {
    (boss, ann, bob) = (log_in("boss"), sign_up("ann"), sign_up("bob"))
    for limit in [50, 1] {
      expect listed_members(boss, limit) == ["boss admin", "ann technician", "bob technician"]
    }

    listed = boss.get("/members")
    id = listed.text_at("members.1.id")
    expect listed.json_at("members.1")
      == json.object().put("id", id).put("name", "ann").put("role", "technician").finish()
    expect set_role(boss, id, "engineer").status() == 204
    expect listed_members(boss) == ["boss admin", "ann engineer", "bob technician"]
    for path in ["/members", "/members?limit=0"] {
      expect ann.get(path).status() == 403 and bob.get(path).status() == 403
      expect anonymous().get(path).status() == 401
    }

    expect set_role(boss, id, "technician").status() == 204
    expect ann.post("/guides", washer_json()).status() == 403
    expect leave(bob).status() == 204
    expect listed_members(boss) == ["boss admin", "ann technician"]
  })
}

test "the members are paged like the other lists, even if one leaves between pages" with scenarios {
  with_server(() => {
    (boss, ann) = (log_in("boss"), sign_up("ann"))
    _ = sign_up("bob")
    for limit in [0, 201] { expect boss.get("/members?limit={limit}").status() == 400 }
    expect boss.get("/members?from=made-up").body == boss.get("/members").body

    first = boss.get("/members?limit=2")
    expect first.text_at("members.1.name") == "ann" and leave(ann).status() == 204
    rest = boss.get("/members?from={first.text_at("next")}")
    expect rest.int_at("members.size") == 1 and rest.text_at("members.0.name") == "bob"
  })
}

test "once the last admin has left, starting with a name that's new makes another" with scenarios {
  with_server(() => {
    _ = sign_up("ann")
    expect leave(log_in("boss")).status() == 204
    for name in ["boss", "ann", "chief"] {
      start(["ADMIN_NAME={name}", "ADMIN_PASSWORD={name} password"])
    }

    expect listed_members(log_in("chief")) == ["ann technician", "chief admin"]
  })
}

test "logging out ends just that session, even after a restart" with scenarios {
  with_server(() => {
    (first, second) = (sign_up("ann"), log_in("ann"))
    expect second.post("/logout", "").status() == 204
    expect second.get("/repairs").status() == 401 and first.get("/repairs").status() == 200

    kill()
    start([])
    expect second.get("/repairs").status() == 401 and first.get("/repairs").status() == 200
  })
}

test "whatever a session's age, only its member's password deletes the account" with scenarios {
  (age, body) = (each(0s - 1h, 0s, 1m, 11m, 24h), each(wrong_bodies))
  with_repair((ann, path) => {
    // A session seems to come from the future if the clock has been set back.
    if age < 0s { move_clock(age) } else { wait(age) }
    (rows, shown) = (stored_rows(), ann.get(path).body)
    expect ann.delete("/me").status() == 403 and ann.call("DELETE", "/me", body).status() == 403
    expect stored_rows() == rows and ann.get(path).body == shown

    expect ann.call("DELETE", "/me", `{"password":"ann password"}`).status() == 204
    expect not can_log_in("ann")
  })
}

test "a stolen session can't be used to keep guessing the password" with scenarios {
  with_server(() => {
    ann = sign_up("ann")
    statuses =
      List.filled_by(11, at => ann.call("DELETE", "/me", "password=guess-{at}", :form).status())
    expect statuses == List.filled(10, 403) + [429]
    wait(day)
    expect leave(ann).status() == 204
  })
}
