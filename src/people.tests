import tasks
import server/scenarios {
  Checkpoint, TestClient, anonymous, checkpoint, consistently, day, kill, move_clock, set_peer,
  start, wait,
}
import ./helpers {
  ask_for_code, between, choose_password, field_of_each, invite_as, invitee_of, joined, mailed_code,
  path_of, record_manhole, record_pipe, signed_in, try_login,
}
import ./main { change_rows, with_server }

with scenarios

test "someone who's invited gets in by the mailed code, with the role that they were given" {
  with_server(() => {
    (sue, since) = (signed_in("sue"), checkpoint())
    invited = invite_as(sue, "ed", :engineer)
    code = mailed_code("ed", since)
    expect invited.text_at("status") == "invited" and not invited.contains(code)
    expect try_login("ed", "ed's password").status() == 401

    expect choose_password(code, "ed's password").status() == 204
    expect try_login("ed", "ed's password").text_at("role") == "engineer"
    expect invite_as(sue, "ed", :supervisor).status() == 409
  })
}

test "only a supervisor invites, and only an address" {
  with_server(() => {
    expect invite_as(anonymous(), "eve", :surveyor).status() == 401
    expect invite_as(joined("ann", :surveyor), "eve", :surveyor).status() == 403
    expect invite_as(joined("ed", :engineer), "eve", :surveyor).status() == 403
    sam = joined("sam", :supervisor)
    expect invite_as(sam, "eve", :surveyor).status() == 201
    expect sam.post("/people", `{"email":"eve","role":"surveyor"}`).status() == 400
  })
}

test "an invitation is mailed after the relay's outage and a restart" {
  with_server(() => {
    set_peer("smtp", :down)
    expect invite_as(signed_in("sue"), "ann", :surveyor).status() == 201
    wait(3s)
    kill()
    set_peer("smtp", :ok)
    since = checkpoint()
    start([])
    expect choose_password(mailed_code("ann", since), "ann's password").status() == 204
  })
}

test "an invitation lasts a week, and then only a supervisor can renew it" {
  with_server(() => {
    sue = signed_in("sue")
    (for_ann, for_bo) =
      (invitee_of(sue, "ann", :surveyor).code, invitee_of(sue, "bo", :surveyor).code)
    move_clock(day * 7 - 1m)
    expect choose_password(for_ann, "ann's password").status() == 204
    move_clock(2m)
    expect choose_password(for_bo, "bo's password").status() == 403

    since = checkpoint()
    expect ask_for_code("bo").status() == 202
    expect consistently(20s, () => since.outgoing_calls("MAIL").is_empty())
    expect choose_password(invitee_of(sue, "bo", :surveyor).code, "bo's password").status() == 204
  })
}

test "someone who has lost their invitation asks for another, which lasts a week again" {
  with_server(() => {
    lost = invitee_of(signed_in("sue"), "ed", :engineer).code
    move_clock(day * 6)
    since = checkpoint()
    expect ask_for_code("ed").status() == 202
    code = mailed_code("ed", since)
    expect choose_password(lost, "ed's password").status() == 403
    move_clock(day * 7 - 1m)
    expect choose_password(code, "ed's password").status() == 204
    expect try_login("ed", "ed's password").text_at("role") == "engineer"
  })
}

test "inviting someone again ends their old code at once, and sets their role anew" {
  with_server(() => {
    sue = signed_in("sue")
    first = invitee_of(sue, "ed", :supervisor).code

    // The old code mustn't last until the new one can be mailed.
    set_peer("smtp", :down)
    since = checkpoint()
    expect invite_as(sue, "ed", :surveyor).status() == 201
    expect choose_password(first, "ed's password").status() == 403
    set_peer("smtp", :ok)

    second = mailed_code("ed", since)
    expect choose_password(first, "ed's password").status() == 403
    expect choose_password(second, "ed's password").status() == 204
    expect try_login("ed", "ed's password").text_at("role") == "surveyor"
  })
}

test "an invitation outlasts its supervisor, and disabling its person withdraws it" {
  with_server(() => {
    (sue, sam) = (signed_in("sue"), joined("sam", :supervisor))
    ann = invitee_of(sam, "ann", :surveyor)
    bo = invitee_of(sam, "bo", :surveyor)

    for path in [path_of("sam"), bo.path] {
      expect sue.patch(path, `{"is_disabled":true}`).status() == 204
    }

    expect choose_password(ann.code, "ann's password").status() == 204
    expect choose_password(bo.code, "bo's password").status() == 403
  })
}

test "only the head can change another supervisor, or invite them again" {
  with_server(() => {
    (sue, sam) = (signed_in("sue"), joined("sam", :supervisor))
    path = "/people/{invite_as(sue, "sid", :supervisor).text_at("id")}"
    expect invite_as(sam, "sid", :surveyor).status() == 403
    expect sam.patch(path, `{"role":"surveyor"}`).status() == 403
    expect sam.patch(path, `{"is_disabled":true}`).status() == 403
    expect invite_as(sue, "sid", :surveyor).text_at("role") == "surveyor"
  })
}

test "someone who's disabled is signed out and kept out, until they're enabled" {
  with_server(() => {
    (sue, ann) = (signed_in("sue"), joined("ann", :surveyor))
    path = path_of("ann")
    expect sue.patch(path, `{"is_disabled":true}`).status() == 204
    expect ann.post("/logout", "").status() == 401
    expect try_login("ann", "ann's password").status() == 403
    expect sue.get("/people").text_at("items.1.status") == "disabled"

    expect sue.patch(path, `{"is_disabled":false,"role":"engineer"}`).status() == 204
    expect try_login("ann", "ann's password").text_at("role") == "engineer"
    expect sue.patch("/people/nobody", `{"is_disabled":true}`).status() == 404
  })
}

test "a change of access that's empty, has a null or names nobody is refused" {
  with_server(() => {
    sue = signed_in("sue")
    ann = invitee_of(sue, "ann", :surveyor)
    for change in [`{}`, `{"role":null,"is_disabled":true}`] {
      expect sue.patch(ann.path, change).status() == 400
    }

    expect sue.get("/people").text_at("items.1.status") == "invited"
    expect sue.patch("/people/nobody", `{"is_disabled":false}`).status() == 404
  })
}

test "the head can demote the other supervisors, and nobody can shut her out" {
  with_server(() => {
    (sue, sam) = (signed_in("sue"), joined("sam", :supervisor))
    expect sam.patch(path_of("sue"), `{"is_disabled":true}`).status() == 403
    expect sue.patch(path_of("sue"), `{"role":"surveyor"}`).status() == 403
    expect sue.patch(path_of("sam"), `{"role":"surveyor"}`).status() == 204
    expect sam.get("/people").status() == 403
    expect sam.patch(path_of("sam"), `{"role":"supervisor"}`).status() == 403
  })
}

test "a surveyor who's made an engineer can't finish a correction that they'd begun to send" {
  with_server(() => {
    (sue, ann, path) = (signed_in("sue"), joined("ann", :surveyor), path_of("ann"))
    record_manhole(ann, "A", 100)
    (correction, _) = tasks.all(
      () => ann.with_slow_body(20s).patch("/manholes/A", `{"invert_mm":0}`),
      () => {
        wait(5s)
        expect sue.patch(path, `{"role":"engineer"}`).status() == 204
      },
    )

    expect correction.status() == 403
    expect sue.get("/manholes/A").int_at("invert_mm") == 100
  })
}

// Each write to the department's data, with the roles that README.md allows to make it.
data Write { method: Text, path: Text, body: Text, roles: List<Role> }

fn writes() -> List<Write> {
  crews: List<Role> = [:surveyor, :supervisor]
  manhole = `{"code":"D","rim_mm":0,"invert_mm":0,"area_m2":0}`
  listed: [(Str, Str, Str, [Role])] = [
    ("POST", "/manholes", manhole, crews),
    ("PATCH", "/manholes/A", `{"area_m2":1}`, crews),
    ("DELETE", "/manholes/C", "\{}", crews),
    ("POST", "/pipes", `{"code":"P3","upstream":"A","downstream":"B","length_mm":1}`, crews),
    ("PATCH", "/pipes/P1", `{"length_mm":1}`, crews),
    ("DELETE", "/pipes/P2", "\{}", crews),
    ("POST", "/searches", `{"name":"All","filter":""}`, [:engineer, :supervisor]),
    ("PUT", "/minimum-grade", `{"permille":1}`, [:supervisor]),
    ("POST", "/people", `{"email":"bo@example.com","role":"surveyor"}`, [:supervisor]),
  ]

  listed.map(((method, path, body, roles)) => Write { method, path, body, roles })
}

test "a write that's under way when its sender's access changes is only saved if they still may" {
  set_time_limit(2m)
  (before, after, is_disabled) = (each(Role.all), each(Role.all), each(false, true))

  // Once a body has taken long, the library turns away a caller who has lost access with 503.
  (sending, refusals) = each((2s, [401, 403]), (20s, [403, 503]))
  with_server(() => {
    (sue, ann, path) = (signed_in("sue"), joined("ann", before), path_of("ann"))
    for code in ["A", "B", "C"] { record_manhole(sue, code, 0) }
    for code in ["P1", "P2"] { record_pipe(sue, between(code, "A", "B")) }

    (slow, sent) = (ann.with_slow_body(sending), writes())
    (statuses, _) = tasks.all(
      () => tasks.map_index(
        sent.size,
        i => slow.call(sent[i].method, sent[i].path, sent[i].body).status(),
      ),
      () => {
        wait(1s)
        change = json.encode(AccessChange { role: after, is_disabled })
        expect sue.patch(path, change).status() == 204
      },
    )

    // A fall in rank also rejects the writes that the new role could have made.
    for i, write in sent {
      may = write.roles.has(before) and write.roles.has(after) and not is_disabled
      if may and after.rank >= before.rank {
        expect 200 <= statuses[i] < 300
      } else {
        expect refusals.has(Int(statuses[i]))
      }
    }
  })
}

// ## Who invited whom

test "a person shows who last invited them, even once that supervisor is disabled" {
  with_server(() => {
    (sue, bob) = (signed_in("sue"), joined("bob", :supervisor))
    for (supervisor, email) in [(sue, "sue@example.com"), (bob, "bob@example.com")] {
      expect invite_as(supervisor, "cal", :surveyor).text_at("invited_by") == email
    }

    expect invite_as(bob, "bob", :surveyor).status() == 409
    expect sue.patch(path_of("bob"), `{"is_disabled":true}`).status() == 204
    wait(11m)
    since = checkpoint()
    expect ask_for_code("cal").status() == 202
    expect choose_password(mailed_code("cal", since), "cal's password").status() == 204

    cal = try_login("cal", "cal's password")
    expect ["role", "status", "invited_by"].map(field => cal.text_at(field)).join(" ")
      == "surveyor active bob@example.com"
    expect try_login("sue", "sue's password").json_at("invited_by") == "null"
    expect field_of_each(sue.get("/people"), "invited_by")
      == `null "sue@example.com" "bob@example.com"`
  })
}

test "an invitation from before that was recorded shows nobody, until it's sent again" {
  with_server(() => {
    sue = signed_in("sue")
    _ = invitee_of(sue, "cal", :surveyor)
    change_rows("delete from invitation")
    expect field_of_each(sue.get("/people"), "invited_by") == "null null"
    _ = invitee_of(sue, "cal", :surveyor)
    expect field_of_each(sue.get("/people"), "invited_by") == `null "sue@example.com"`
  })
}

// ## Appointing supervisors

test "wherever a person is returned, it says whether they're the head" {
  with_server(() => {
    (sue, _) = (signed_in("sue"), joined("bob", :supervisor))
    expect invite_as(sue, "cal", :supervisor).json_at("is_head") == "false"
    expect try_login("sue", "sue's password").json_at("is_head") == "true"
    expect try_login("bob", "bob's password").json_at("is_head") == "false"
    expect field_of_each(sue.get("/people"), "is_head") == "true false false"
  })
}

test "an ordinary supervisor can't appoint another, and the rest of that request is dropped" {
  with_server(() => {
    (bob, invited) = (joined("bob", :supervisor), checkpoint())
    cal = "/people/{invite_as(bob, "cal", :surveyor).text_at("id")}"
    code = mailed_code("cal", invited)

    since = checkpoint()
    expect invite_as(bob, "dee", :supervisor).status() == 403
    expect invite_as(bob, "cal", :supervisor).status() == 403
    expect bob.patch(cal, `{"role":"supervisor","is_disabled":true}`).status() == 403
    expect consistently(20s, () => since.outgoing_calls("MAIL").is_empty())
    everyone = bob.get("/people")
    expect ["email", "role", "status"].map(field => field_of_each(everyone, field)) == [
      `"sue@example.com" "bob@example.com" "cal@example.com"`,
      `"supervisor" "supervisor" "surveyor"`,
      `"active" "active" "invited"`,
    ]

    expect choose_password(code, "cal's password").status() == 204
  })
}

// ## Enabling someone again

fn mails_sent(since: Checkpoint) -> Int {
  wait(20s)
  since.outgoing_calls("MAIL").size
}

fn set_disabled(supervisor: TestClient, path: Str, is_disabled: Bool) {
  expect supervisor.patch(path, json.encode(AccessChange { role: none, is_disabled })).status()
    == 204
}

test "someone who's enabled before they've chosen a password is invited again, once" {
  with_server(() => {
    (sue, sam) = (signed_in("sue"), joined("sam", :supervisor))
    eve = invitee_of(sue, "eve", :surveyor)
    set_disabled(sue, eve.path, true)

    since = checkpoint()
    set_disabled(sam, eve.path, false)
    expect mails_sent(since) == 1
    second = mailed_code("eve", since)
    expect sue.get("/people").text_at("items.2.invited_by") == "sam@example.com"
    expect choose_password(eve.code, "eve's password").status() == 403

    set_disabled(sue, eve.path, false)
    expect mails_sent(since) == 1
    move_clock(day * 7 - 2m)
    expect choose_password(second, "eve's password").status() == 204

    for is_disabled in [true, false] { set_disabled(sue, eve.path, is_disabled) }
    expect mails_sent(since) == 1
    login = try_login("eve", "eve's password")
    expect login.text_at("role") == "surveyor" and login.text_at("invited_by") == "sam@example.com"
  })
}

test "a supervisor who may not enable someone sends them nothing" {
  with_server(() => {
    (sue, sam) = (signed_in("sue"), joined("sam", :supervisor))
    bob = invitee_of(sue, "bob", :supervisor)
    set_disabled(sue, bob.path, true)

    since = checkpoint()
    expect sam.patch(bob.path, `{"is_disabled":false}`).status() == 403
    expect mails_sent(since) == 0
    everyone = sue.get("/people")
    expect ["email", "role", "status"].map(field => everyone.text_at("items.2.{field}"))
      == ["bob@example.com", "supervisor", "disabled"]
  })
}

// Sue invited Eve, and then this happened.
type History = nothing | code_expired | chose_password | inviter_not_recorded

test "whatever a change of access is, it only mails someone who'd be locked out, who can then get in" {
  set_time_limit(2m)
  (history, was_disabled) = (each(History.all), each(false, true))
  (is_disabled, role): (Bool?, Role?) = each(
    (some(false), none),
    (some(false), some(Role.engineer)),
    (some(false), some(Role.supervisor)),
    (some(true), none),
    (none, some(Role.engineer)),
  )
  with_server(() => {
    (sue, sam) = (signed_in("sue"), joined("sam", :supervisor))
    eve = invitee_of(sue, "eve", :surveyor)
    match history {
      :nothing => {}
      :code_expired => move_clock(day * 8)
      :chose_password => expect choose_password(eve.code, "eve's password").status() == 204
      :inviter_not_recorded => change_rows("delete from invitation")
    }

    set_disabled(sue, eve.path, was_disabled)
    (before, since) = (sue.get("/people"), checkpoint())
    status = sam.patch(eve.path, json.encode(AccessChange { role, is_disabled })).status()
    expect status == if role == :supervisor { 403 } else { 204 }

    is_back = status == 204 and was_disabled and is_disabled == false
    needs_code = is_back and history != :chose_password
    (mails, after) = (mails_sent(since), sue.get("/people"))
    expect mails == if needs_code { 1 } else { 0 }
    if status == 403 { expect after.body == before.body }
    expect after.json_at("items.2.invited_by")
      == if needs_code { `"sam@example.com"` } else { before.json_at("items.2.invited_by") }

    old_code_is_good =
      history is :nothing | :inviter_not_recorded and not was_disabled and is_disabled != true
    expect choose_password(eve.code, "eve's password").status()
      == if old_code_is_good { 204 } else { 403 }
    if needs_code {
      expect choose_password(mailed_code("eve", since), "eve's password").status() == 204
    }

    if is_back {
      expect try_login("eve", "eve's password").text_at("role") == (role else :surveyor).name
    }
  })
}

test "if two supervisors enable someone at once, they get one mail, and its code works" {
  set_time_limit(2m)
  with_server(() => {
    supervisors = [signed_in("sue"), joined("sam", :supervisor)]
    eve = invitee_of(supervisors[0], "eve", :engineer)
    set_disabled(supervisors[0], eve.path, true)

    since = checkpoint()
    simulate(only: [], () => {
      _ = tasks.map_index(2, i => set_disabled(supervisors[i], eve.path, false))
    })

    expect mails_sent(since) == 1
    expect choose_password(mailed_code("eve", since), "eve's password").status() == 204
    expect try_login("eve", "eve's password").text_at("role") == "engineer"
  })
}
