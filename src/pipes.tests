import tasks
import server/scenarios { Reply, TestClient }
import ./main { with_server }
import ./manholes { record_manhole }
import ./people { joined }
import ./sign_in { signed_in }

with scenarios

// A pipe of 50 metres, with nothing else known about it.
pub fn between(code: Code, upstream: Code, downstream: Code) -> Pipe {
  Pipe {
    code,
    upstream,
    downstream,
    length_mm: 50_000,
    diameter_mm: none,
    material: none,
    street: none,
  }
}

fn post_pipe(client: TestClient, pipe: Pipe) -> Reply { client.post("/pipes", json.encode(pipe)) }

pub fn record_pipe(client: TestClient, pipe: Pipe) {
  expect post_pipe(client, pipe).status() == 201
}

fn grade_in(reply: Reply) -> Text { "{reply.json_at("slope_permille")} {reply.text_at("flag")}" }

fn with_two_manholes(scene: fn(TestClient)) {
  with_server(() => {
    ann = joined("ann", :surveyor)
    record_manhole(ann, "A", 1300)
    record_manhole(ann, "B", 1000)
    scene(ann)
  })
}

test "a new pipe is shown with its inverts, slope and flag" {
  with_two_manholes(ann => {
    body = `{"code":"P-1","upstream":"A","downstream":"B","length_mm":50000,"material":"PVC"}`
    shown = `{"code":"P-1","upstream":"A","downstream":"B","length_mm":50000,"diameter_mm":null,`
      + `"material":"PVC","street":null,"upstream_invert_mm":1300,"downstream_invert_mm":1000,`
      + `"slope_permille":6.0000,"flag":"ok","minimum_permille":5.0000,"shortfall_mm":0}`
    expect ann.post("/pipes", body).body == shown and ann.get("/pipes/P-1").body == shown
    expect ann.post("/pipes", body).text_at("code") == "code_taken"
  })
}

test "a slope and a flag follow every correction" {
  with_two_manholes(ann => {
    record_pipe(ann, between("P-1", "A", "B"))
    expect grade_in(ann.patch("/pipes/P-1", `{"length_mm":100000}`)) == "3.0000 flat"
    _ = signed_in("sue").put("/minimum-grade", `{"permille":3}`)
    expect grade_in(ann.get("/pipes/P-1")) == "3.0000 ok"
    _ = ann.patch("/manholes/B", `{"invert_mm":1301}`)
    expect grade_in(ann.get("/pipes/P-1")) == "-0.0100 reverse"
    expect grade_in(ann.patch("/pipes/P-1", `{"upstream":"B","downstream":"A"}`)) == "0.0100 flat"
  })
}

test "a pipe needs a length and two recorded manholes" {
  with_two_manholes(ann => {
    expect post_pipe(ann, between("P-1", "A", "A")).text_at("code") == "same_manhole"
    expect post_pipe(ann, between("P-1", "X", "B")).text_at("code") == "unknown_manhole"
    record_pipe(ann, between("P-1", "A", "B"))
    for change in [
      `{"length_mm":0}`,
      `{"length_mm":10000001}`,
      `{"downstream":"X"}`,
      `{"street":"a\u0000"}`,
      `{"code":"P-2"}`,
    ] {
      expect ann.patch("/pipes/P-1", change).status() == 400
    }
  })
}

test "a manhole can't be removed until its pipes have been" {
  with_two_manholes(ann => {
    record_pipe(ann, between("P-1", "A", "B"))
    for code in ["A", "B"] {
      expect ann.delete("/manholes/{code}").text_at("code") == "has_pipes"
    }

    expect ann.delete("/pipes/P-1").status() == 204 and ann.get("/pipes/P-1").status() == 404
    expect ann.delete("/manholes/A").status() == 204
  })
}

test "if a manhole is removed as a pipe is added to it, just one of those happens" {
  with_two_manholes(ann => {
    statuses = simulate(only: [], () => tasks.map_index(2, i => {
      if i == 0 {
        post_pipe(ann, between("P-1", "A", "B")).status()
      } else {
        ann.delete("/manholes/B").status()
      }
    }))

    expect statuses == [201, 409] or statuses == [400, 204]
  })
}
