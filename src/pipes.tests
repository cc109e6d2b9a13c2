import tasks
import server/scenarios { Reply, TestClient }
import ./helpers {
  between, joined, minimums_in, post_manhole, post_pipe, record_manhole, record_pipe, signed_in,
  verdict_in,
}
import ./main { with_server, with_upgraded_server }

with scenarios

fn with_two_manholes(scene: fn(TestClient)) {
  with_server(() => {
    ann = joined("ann", :surveyor)
    record_manhole(ann, "A", 1300)
    record_manhole(ann, "B", 1000)
    scene(ann)
  })
}

test "a new pipe is shown with its inverts, slope and flag" {
  with_two_manholes(ann => {
    body = `{"code":"P-1","upstream":"A","downstream":"B","length_mm":50000,"material":"PVC"}`
    shown = `{"code":"P-1","upstream":"A","downstream":"B","length_mm":50000,"diameter_mm":null,`
      + `"material":"PVC","street":null,"own_upstream_invert_mm":null,`
      + `"own_downstream_invert_mm":null,"upstream_invert_mm":1300,"downstream_invert_mm":1000,`
      + `"slope_permille":6.0000,"flag":"ok","minimum_permille":5.0000,"shortfall_mm":0}`
    expect ann.post("/pipes", body).body == shown and ann.get("/pipes/P-1").body == shown
    expect ann.post("/pipes", body).text_at("code") == "code_taken"
  })
}

test "a slope and a flag follow every correction" {
  with_two_manholes(ann => {
    record_pipe(ann, between("P-1", "A", "B"))
    expect verdict_in(ann.patch("/pipes/P-1", `{"length_mm":100000}`)) == "flat 3.0000 5.0000 200"
    _ = signed_in("sue").put("/minimum-grade", `{"permille":3}`)
    expect verdict_in(ann.get("/pipes/P-1")) == "ok 3.0000 3.0000 0"
    _ = ann.patch("/manholes/B", `{"invert_mm":1301}`)
    expect verdict_in(ann.get("/pipes/P-1")) == "reverse -0.0100 3.0000 301"
    expect verdict_in(ann.patch("/pipes/P-1", `{"upstream":"B","downstream":"A"}`))
      == "flat 0.0100 3.0000 299"
  })
}

test "a pipe needs a length and two recorded manholes" {
  with_two_manholes(ann => {
    expect post_pipe(ann, between("P-1", "A", "A")).text_at("code") == "same_manhole"
    expect post_pipe(ann, between("P-1", "X", "B")).text_at("code") == "unknown_manhole"
    record_pipe(ann, between("P-1", "A", "B"))
    for change in [
      `{"length_mm":0}`,
      `{"length_mm":10000001}`,
      `{"downstream":"X"}`,
      `{"street":"a\u0000"}`,
      `{"code":"P-2"}`,
    ] {
      expect ann.patch("/pipes/P-1", change).status() == 400
    }
  })
}

test "a street has up to 100 characters, however many bytes they take" {
  with_two_manholes(ann => {
    record_pipe(ann, between("P-1", "A", "B"))
    for (count, status) in [(100, 200), (101, 400)] {
      change = json.object().put("street", "é".repeat(count)).finish()
      expect signed_in("sue").patch("/pipes/P-1", change).status() == status
    }
  })
}

test "a manhole can't be removed until its pipes have been" {
  with_two_manholes(ann => {
    record_pipe(ann, between("P-1", "A", "B"))
    for code in ["A", "B"] {
      expect ann.delete("/manholes/{code}").text_at("code") == "has_pipes"
    }

    expect ann.delete("/pipes/P-1").status() == 204 and ann.get("/pipes/P-1").status() == 404
    expect ann.delete("/manholes/A").status() == 204
  })
}

test "if a manhole is removed as a pipe is added to it, just one of those happens" {
  with_two_manholes(ann => {
    statuses = simulate(only: [], () => tasks.map_index(2, i => {
      if i == 0 {
        post_pipe(ann, between("P-1", "A", "B")).status()
      } else {
        ann.delete("/manholes/B").status()
      }
    }))

    expect statuses == [201, 409] or statuses == [400, 204]
  })
}

// ## Own inverts

// A and C go from 1300 up to 3000, and B from 1000 up to 2000. P-1 runs from A to B.
fn with_pipe(scene: fn(TestClient)) {
  with_server(() => {
    ann = joined("ann", :surveyor)
    for (code, rim, invert) in [("A", 3000, 1300), ("B", 2000, 1000), ("C", 3000, 1300)] {
      expect post_manhole(ann, code, rim, invert, 0).status() == 201
    }

    record_pipe(ann, between("P-1", "A", "B"))
    scene(ann)
  })
}

// A body that has one field.
fn setting(field: Str, value: Int) -> Text { json.object().put(field, value).finish() }

fn inverts_in(reply: Reply) -> Text {
  fields: [Str] = ["own_upstream", "upstream", "own_downstream", "downstream"]
  fields.map(field => reply.json_at("{field}_invert_mm")).join(" ")
}

test "an end is at its own invert if it has one, and otherwise at its manhole's" {
  with_pipe(ann => {
    dropping = post_pipe(ann, Pipe { ..between("P-2", "A", "B"), own_downstream_invert_mm: 1350 })
    expect inverts_in(dropping) == "null 1300 1350 1350"
    expect verdict_in(dropping) == "reverse -1.0000 5.0000 300"
    raised = ann.patch("/pipes/P-2", `{"own_upstream_invert_mm":1400}`)
    expect inverts_in(raised) == "1400 1400 1350 1350"
    expect verdict_in(raised) == "flat 1.0000 5.0000 200"
    cleared = ann.patch("/pipes/P-2", `{"own_downstream_invert_mm":null}`)
    expect inverts_in(cleared) == "1400 1400 null 1000"
    expect verdict_in(cleared) == "ok 8.0000 5.0000 0"
    expect inverts_in(ann.get("/pipes/P-1")) == "null 1300 null 1000"
  })
}

test "what's worked out for a pipe can't be sent" {
  with_pipe(ann => {
    for field in [
      "upstream_invert_mm", "downstream_invert_mm", "minimum_permille", "shortfall_mm",
    ] {
      new = json.object().put("code", "P-2").put("upstream", "A").put("downstream", "B")
      expect ann.post("/pipes", new.put("length_mm", 1).put(field, 1500).finish()).status() == 400
      expect ann.patch("/pipes/P-1", setting(field, 1500)).status() == 400
    }
  })
}

test "an own invert lies from its manhole's invert up to its rim" {
  (end, lowest, highest) = each(("upstream", 1300, 3000), ("downstream", 1000, 2000))
  with_pipe(ann => {
    field = "own_{end}_invert_mm"
    for invert in [lowest, highest, lowest - 1, highest + 1] {
      is_inside = lowest <= invert <= highest
      new = json.object().put("code", "P{invert}").put("upstream", "A").put("downstream", "B")
      expect ann.post("/pipes", new.put("length_mm", 1).put(field, invert).finish()).status()
        == if is_inside { 201 } else { 400 }
      expect ann.patch("/pipes/P-1", setting(field, invert)).status()
        == if is_inside { 200 } else { 400 }
    }

    expect ann.get("/pipes/P-1").int_at(field) == highest
  })
}

test "a manhole's correction doesn't move an own invert, and can't leave one outside" {
  (end, manhole) = each(("upstream", "/manholes/A"), ("downstream", "/manholes/B"))
  with_pipe(ann => {
    record_pipe(ann, between("P-2", "A", "B"))
    pipe = ann.patch("/pipes/P-2", setting("own_{end}_invert_mm", 1500)).body
    before = ann.get(manhole).body
    for change in [`{"invert_mm":1501,"area_m2":9}`, `{"rim_mm":1499}`] {
      refusal = ann.patch(manhole, change)
      expect refusal.status() == 409
      expect refusal.text_at("error")
        == "Pipe P-2 has an own invert that would be outside this manhole."
    }

    expect ann.patch(manhole, `{"invert_mm":1501,"rim_mm":1499}`).status() == 400
    expect ann.get(manhole).body == before
    for change in [`{"invert_mm":1500,"rim_mm":1500}`, `{"invert_mm":-40}`] {
      expect ann.patch(manhole, change).status() == 200 and ann.get("/pipes/P-2").body == pipe
    }

    // An own invert only holds back the manhole that it's in.
    other = if end == "upstream" { "/manholes/B" } else { "/manholes/A" }
    for path in [other, "/manholes/C"] {
      expect ann.patch(path, `{"invert_mm":1600}`).status() == 200
    }
  })
}

test "an end that has an own invert only moves if that's sent too" {
  (end, at, other) = each(("upstream", "A", "downstream"), ("downstream", "B", "upstream"))
  own = "own_{end}_invert_mm"
  value = each("1500", "1300", "null")
  with_pipe(ann => {
    before = ann.patch("/pipes/P-1", setting(own, 1500)).body
    move = "\"{end}\":\"C\""
    for (rest, refusal) in [
      (Text(""), "own_invert_needed"),  // though 1500 would fit in C
      (",\"own_{other}_invert_mm\":null", "own_invert_needed"),
      (",\"{own}\":1299", "own_invert_outside"),
    ] {
      reply = ann.patch("/pipes/P-1", "\{{move}{rest}}")
      expect reply.status() == 400 and reply.text_at("code") == refusal
    }

    // Naming the manhole that it's in isn't a move, and the other end is free to go.
    expect ann.patch("/pipes/P-1", json.object().put(end, at).finish()).body == before
    expect ann.patch("/pipes/P-1", json.object().put(other, "C").finish()).int_at(own) == 1500
    expect ann.patch("/pipes/P-1", `{"upstream":"A","downstream":"B"}`).body == before

    moved = ann.patch("/pipes/P-1", "\{{move},\"{own}\":{value}}")
    expect moved.text_at(end) == "C" and moved.json_at(own) == value
  })
}

test "swapping a pipe's ends moves both" {
  with_pipe(ann => {
    _ = ann.patch("/pipes/P-1", `{"own_upstream_invert_mm":1500,"own_downstream_invert_mm":1400}`)
    swap = `{"upstream":"B","downstream":"A","own_upstream_invert_mm":1400`
    expect ann.patch("/pipes/P-1", swap + "}").text_at("code") == "own_invert_needed"
    expect inverts_in(ann.patch("/pipes/P-1", swap + `,"own_downstream_invert_mm":1500}`))
      == "1400 1400 1500 1500"
  })
}

test "if a manhole's correction would shut out an own invert that's set at once, just one happens" {
  set_time_limit(2m)
  correction = each(`{"invert_mm":1501}`, `{"rim_mm":1499}`)
  (path, body, success) = each(
    ("/pipes/P-1", `{"own_upstream_invert_mm":1500}`, 200),
    ("/pipes/P-1", `{"downstream":"C","own_downstream_invert_mm":1500}`, 200),
    (
      "/pipes",
      `{"code":"P-2","upstream":"B","downstream":"A","length_mm":1,"own_downstream_invert_mm":1500}`,
      201,
    ),
  )
  with_pipe(ann => {
    bo = joined("bo", :surveyor)
    manhole = if body.contains(`"C"`) { "/manholes/C" } else { "/manholes/A" }
    statuses = simulate(only: [], () => tasks.map_index(2, i => {
      if i == 0 { return bo.patch(manhole, correction).status() }
      if path == "/pipes" { ann.post(path, body).status() } else { ann.patch(path, body).status() }
    }))

    expect statuses == [200, 400] or statuses == [409, success]
    shown = ann.get(manhole)
    has_room = shown.int_at("invert_mm") <= 1500 <= shown.int_at("rim_mm")
    expect has_room == (statuses[0] == 409)
    expect has_room == ann.get("/pipes").body.contains(`invert_mm":1500`)
  })
}

// ## An older build's pipes

const old_survey: Sql = """
  update minimum_grade set permille = 3;
  insert into manhole values ('A', 2000, 1300, 0), ('B', 2000, 1000, 0);
  insert into pipe (code, upstream, downstream, length_mm, diameter_mm) values
    ('P-1', 'A', 'B', 100000, 300), ('P-2', 'A', 'B', 100001, null), ('P-3', 'B', 'A', 50000, 150)
  """

test "a survey from before own inverts and minimums by diameter keeps its slopes and flags" {
  with_upgraded_server(:before_minimums_by_diameter, old_survey, () => {
    sue = signed_in("sue")
    expect minimums_in(sue.get("/minimum-grade")) == "3"
    expect ["P-1", "P-2", "P-3"].map(code => verdict_in(sue.get("/pipes/{code}")))
      == ["ok 3.0000 3.0000 0", "flat 2.9999 3.0000 1", "reverse -6.0000 3.0000 450"]
    expect sue.patch("/manholes/B", `{"invert_mm":1300}`).status() == 200
    expect verdict_in(sue.get("/pipes/P-3")) == "flat 0.0000 3.0000 150"
  })
}
