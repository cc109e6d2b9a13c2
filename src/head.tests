import json
import keys
import random
import tasks
import server/scenarios { TestClient, checkpoint, start, wait }
import server/test_db
import ./helpers {
  choose_password, field_of_each, invite_as, joined, mailed_code, path_of, signed_in, try_login,
}
import ./main { change_rows, database_key, with_server }

with scenarios

fn start_with(email: Str, password: Str) {
  start(["SUPERVISOR_EMAIL={email}", "SUPERVISOR_PASSWORD={password}"])
}

test "a new address in the settings replaces the head, who can then be disabled for good" {
  with_server(() => {
    sue = signed_in("sue")
    start_with("tom@example.com", "tom's password")
    tom = signed_in("tom")
    expect tom.patch(path_of("tom"), `{"is_disabled":true}`).status() == 403
    expect invite_as(sue, "ann", :surveyor).status() == 201
    expect invite_as(sue, "sid", :supervisor).status() == 403
    expect sue.patch(path_of("tom"), `{"is_disabled":true}`).status() == 403
    expect field_of_each(tom.get("/people"), "is_head") == "false true false"
    expect tom.patch(path_of("sue"), `{"is_disabled":true}`).status() == 204
    expect sue.get("/people").status() == 401

    (before, since) = (tom.get("/people").body, checkpoint())
    start_with("sue@example.com", "sue's password")
    expect tom.get("/people").body == before
    expect since.was_logged("SUPERVISOR_EMAIL names someone who's disabled")
  })
}

test "someone active whom the settings name becomes the head, and keeps their password" {
  with_server(() => {
    cal = joined("cal", :surveyor)
    for _ in 0..2 {
      start_with("CAL@EXAMPLE.COM", "not his password")
      expect try_login("cal", "not his password").status() == 401
      expect try_login("cal", "cal's password").json_at("is_head") == "true"
      expect field_of_each(cal.get("/people"), "is_head") == "false true"
      expect field_of_each(cal.get("/people"), "role") == `"supervisor" "supervisor"`
      expect field_of_each(cal.get("/people"), "invited_by") == `null "sue@example.com"`
    }
  })
}

test "settings that name nobody who can be the head change nothing, and the log says why" {
  (email, password, reason) = each(
    ("ann@example.com", "a long password", "SUPERVISOR_EMAIL names someone who's still invited"),
    ("tom@example.com", "short", "SUPERVISOR_PASSWORD: it has to be 8"),
    ("tom", "a long password", "bad_name"),
  )
  with_server(() => {
    sue = signed_in("sue")
    expect invite_as(sue, "ann", :supervisor).status() == 201
    (before, since) = (sue.get("/people").body, checkpoint())
    start_with(email, password)
    expect sue.get("/people").body == before and since.was_logged(reason)
  })
}

test "an older build's first supervisors keep their powers until the settings name a head" {
  (name, heads) = each(("bob", "false true false"), ("ann", "false false true"))
  with_server(() => {
    (sue, bob, _) = (signed_in("sue"), joined("bob", :supervisor), joined("ann", :engineer))
    change_rows("update st_member set role = 3 where role >= 2")
    start_with("", "")
    expect field_of_each(sue.get("/people"), "is_head") == "true true false"
    expect bob.patch(path_of("ann"), `{"role":"supervisor"}`).status() == 204

    start_with("{name}@example.com", "")
    expect field_of_each(sue.get("/people"), "is_head") == heads
    expect signed_in(name).patch(path_of("sue"), `{"is_disabled":true}`).status() == 204
  })
}

// ## Failures and races

test "whatever cuts a start short, there's one head, and the next start finishes the job" {
  set_time_limit(2m)
  with_server(() => {
    sue = signed_in("sue")
    simulate(() => start_with("tom@example.com", "tom's password"))
    expect field_of_each(sue.get("/people"), "is_head").count("true") == 1
    start([])
    expect field_of_each(sue.get("/people"), "is_head") == "false true"
  })
}

// Does what another copy of the service would as it starts, while the scene's is serving.
fn appoint_beside(name: Str) {
  with Keys, keys.KeyChecks = database_key(), db.Pool = db.new_pool(), db.Db = test_db.of_scene() {
    appoint("{name}@example.com")
  }
}

test "two starts and a request at once leave one head, who isn't disabled" {
  set_time_limit(2m)
  with_server(() => {
    (sue, _, _) = (signed_in("sue"), joined("bob", :engineer), joined("cal", :surveyor))
    cal = path_of("cal")
    (_, _, disabling) = simulate(
      only: [],
      () => tasks.all(
        () => appoint_beside("bob"),
        () => appoint_beside("cal"),
        () => sue.patch(cal, `{"is_disabled":true}`),
      ),
    )

    heads = field_of_each(sue.get("/people"), "is_head")
    if disabling.status() == 204 {
      expect heads == "false true false"
    } else {
      expect disabling.status() == 403 and heads is "false true false" | "false false true"
    }
  })
}

test "a head who's replaced can't finish appointing a supervisor" {
  with_server(() => {
    (sue, _) = (signed_in("sue"), joined("bob", :engineer))
    (invitation, _) = tasks.all(
      () => invite_as(sue.with_slow_body(2s), "sid", :supervisor),
      () => {
        wait(1s)
        appoint_beside("bob")
      },
    )

    expect invitation.status() == 403
    expect field_of_each(sue.get("/people"), "is_head") == "false true"
  })
}

// ## Starts and requests against a plain model
// The model is written from NOTES.md, and shares no code with the service.

const names: List<Text> = ["sue", "bob", "cal", "dee"]

data Colleague { role: Text, is_invited: Bool, is_disabled: Bool = false, invited_by: Text? = none }

data Department {
  people: Map<Text, Colleague>,     // in the order that they were added
  sessions: Map<Text, TestClient>,  // of those who are active, and kept through starts
  head: Text,
}

fn Department.is_supervisor(self, name: Str) -> Bool {
  @people.get(name) is some(person) and person.role == "supervisor"
}

fn Department.may_manage(self, by: Str, name: Str, role: Str?) -> Bool {
  if by == @head { return name != @head }
  @is_supervisor(by) and not @is_supervisor(name) and role != "supervisor"
}

fn Department.restart(edit self, name: Str, is_in_capitals: Bool, password: Str) {
  email: Text = "{name}@example.com"
  start_with(
    if is_in_capitals and @people.has(name) { email.upper_ascii() } else { email },
    password,
  )
  if not @people.has(name) and password.size >= 8 {
    @people[name] = Colleague { role: "supervisor", is_invited: false }
    @sessions[name] = signed_in(name)
  }

  if edit @people.get(name) is some(person) and not person.is_invited and not person.is_disabled {
    person.role = "supervisor"
    @head = name
  }
}

fn Department.invite(edit self, by: Str, name: Str, role: Str, accepts: Bool) {
  is_free = @people.get(name).map(person => person.is_invited and not person.is_disabled) else true
  (may, since) = (is_free and @may_manage(by, name, role), checkpoint())
  body = json.object().put("email", "{name}@example.com").put("role", role).finish()
  status = @sessions[by].post("/people", body).status()
  expect if may { status == 201 } else { status == 403 or (status == 409 and not is_free) }
  if not may { return }

  code = mailed_code(name, since)
  @people[name] = Colleague { role, is_invited: not accepts, invited_by: "{by}@example.com" }
  if accepts {
    expect choose_password(code, "{name}'s password").status() == 204
    @sessions[name] = signed_in(name)
  }
}

fn Department.change(edit self, by: Str, name: Str, role: Str?, is_disabled: Bool) {
  at = @people.keys().find(name) else return
  path: Text = "/people/{@sessions[@head].get("/people").text_at("items.{at}.id")}"
  var body = json.object().put("is_disabled", is_disabled)
  if role is some(new) { body = body.put("role", new) }
  may = @may_manage(by, name, role)
  expect @sessions[by].patch(path, body.finish()).status() == if may { 204 } else { 403 }
  if not may { return }

  edit person = @people[name]
  if person.is_invited and person.is_disabled and not is_disabled {
    person.invited_by = "{by}@example.com"
  }

  (person.role, person.is_disabled) = (role else person.role, is_disabled)
  if is_disabled { _ = @sessions.swap_remove(name) }
  if not (is_disabled or person.is_invited or @sessions.has(name)) {
    @sessions[name] = signed_in(name)
  }
}

fn Department.check(self) {
  page = @sessions[@head].get("/people")
  expect page.int_at("items.size") == @people.size
  for i, name in @people.keys() {
    person = @people[name]
    status = if person.is_disabled {
      "disabled"
    } else if person.is_invited {
      "invited"
    } else {
      "active"
    }

    expect ["email", "role", "status"].map(field => page.text_at("items.{i}.{field}")).join(" ")
      == "{name}@example.com {person.role} {status}"
    expect page.json_at("items.{i}.is_head") == "{name == @head}"
    expect page.json_at("items.{i}.invited_by") == json.encode(person.invited_by)
  }
}

test "through any starts and requests, just the settings choose the one head, who alone appoints" (
  seed: u32,
) {
  set_time_limit(5m)
  with_server(() => {
    var rng = random.new(seed)
    var model = Department {
      people: Map.of_pairs([("sue", Colleague { role: "supervisor", is_invited: false })]),
      sessions: Map.of_pairs([("sue", signed_in("sue"))]),
      head: "sue",
    }

    for _ in 0..20 {
      (by, name) = (model.sessions.keys()[rng.below(model.sessions.size)], names[rng.below(4)])
      (role, is_so) = (["surveyor", "engineer", "supervisor"][rng.below(3)], rng.below(2) == 0)
      match rng.below(9) {
        0 | 1 => model.restart(name, is_so, "{name}'s password")
        2 => model.restart(name, is_so, "short")
        3..=5 => model.invite(by, name, role, accepts: is_so)
        6 | 7 => model.change(by, name, role, is_disabled: is_so)
        else => model.change(by, name, none, is_disabled: is_so)
      }

      model.check()
    }
  })
}
