import json
import random
import tasks
import server/scenarios { Checkpoint, TestClient, checkpoint, wait }
import ./fields { Name }
import ./helpers { between, id_of, joined, post_manhole, record_manhole, record_pipe, signed_in }
import ./main { with_server }
import ./pipes { Pipe }

with scenarios

// The lines that README.md says to look for, once any that's on its way has come.
fn removals_logged(since: Checkpoint) -> List<Text> {
  wait(100ms)
  since.log_lines().filter(line => line.contains(`"msg":"removed"`))
}

// Removes a manhole or a pipe, and records it again from the log alone.
fn remove_and_restore(ann: TestClient, id: Str, kind: Str, code: Str) {
  path: Text = "/{kind}s/{code}"
  (before, since) = (ann.get(path).body, checkpoint())
  removal = ann.delete(path)
  expect removal.status() == 204 and removal.body == "" and ann.get(path).status() == 404

  lines = removals_logged(since)
  expect lines.size == 1 and lines[0].is_ascii()
  logged = json.parse(lines[0])
  expect logged.at("by").text() == id
  expect ann.post("/{kind}s", logged.at(kind).as_written()).status() == 201
  expect ann.get(path).body == before
}

test "the log says who removed a pipe or a manhole, with JSON that records it again" {
  with_server(() => {
    ann = joined("ann", :surveyor)
    for (code, invert) in [("A", 1300), ("B", 1000), ("C", -20)] {
      expect post_manhole(ann, code, 9000, invert, 700).status() == 201
    }

    record_pipe(ann, Pipe {
      ..between("P-1", "A", "B"),
      diameter_mm: 300,
      material: "Clay",
      street: `O'Neill "Old" Straße`,
      own_downstream_invert_mm: 1100,
    })

    remove_and_restore(ann, id_of("ann"), "pipe", "P-1")
    expect ann.get("/pipes/P-1").json_at("own_upstream_invert_mm") == "null"
    remove_and_restore(ann, id_of("ann"), "manhole", "C")
  })
}

test "a removal that's refused writes no line" {
  with_server(() => {
    (ann, ed) = (joined("ann", :surveyor), joined("ed", :engineer))
    for code in ["A", "B"] { record_manhole(ann, code, 0) }
    record_pipe(ann, between("P-1", "A", "B"))

    since = checkpoint()
    expect ann.delete("/manholes/A").status() == 409 and ed.delete("/pipes/P-1").status() == 403
    for path in ["/pipes/P-2", "/manholes/C"] { expect ann.delete(path).status() == 404 }
    expect removals_logged(since).is_empty()
  })
}

// ## Whatever was recorded, and whatever goes wrong

// Half are as long as allowed. The characters are those that a log escapes, cuts or breaks a line
// at.
fn any_name(edit rng: random.Rng) -> Name? {
  if rng.below(5) == 0 { return none }
  all =
    "\"\\\{}'’ =,ß\u{a0}\u{85}\u{9b}\u{301}\u{202e}\u{2028}\u{feff}\u{ffff}\u{1f6a7}".char_list()
  characters = all[rng.below(all.size)..]
  var name = "x"
  for _ in 0..min(rng.below(200), 99) { name.push_char(characters[rng.below(characters.size)]) }
  Name.of(name) else panic("it's a name")
}

fn any_of(edit rng: random.Rng, numbers: [Int]) -> Int { numbers[rng.below(numbers.size)] }

test "any pipe or manhole can be recorded again from its line" (seed: u32) {
  set_time_limit(5m)
  with_server(() => {
    (ann, id) = (joined("ann", :surveyor), id_of("ann"))
    for code in ["A", "B"] { record_manhole(ann, code, -10_000_000) }
    var rng = random.new(seed)
    levels: List<Int> = [-10_000_000, -1, 0, 10_000_000]
    for code in ["7", "007", "1E3", "P_-.".repeat(10)] {
      record_pipe(ann, Pipe {
        code,
        upstream: "B",
        downstream: "A",
        length_mm: any_of(edit rng, [1, 10_000_000]),
        diameter_mm: [1, 100_000].get(rng.below(3)),
        material: any_name(edit rng),
        street: any_name(edit rng),
        own_upstream_invert_mm: levels.get(rng.below(5)),
        own_downstream_invert_mm: levels.get(rng.below(5)),
      })

      remove_and_restore(ann, id, "pipe", code)
      (invert, area) = (any_of(edit rng, levels), any_of(edit rng, [0, 1_000_000_000]))
      expect post_manhole(ann, code, max(invert, 0), invert, area).status() == 201
      remove_and_restore(ann, id, "manhole", code)
    }
  })
}

test "of two crews who remove a pipe as a third corrects it, one is logged, with the pipe as it went" {
  set_time_limit(2m)
  with_server(() => {
    names = ["ann", "bo", "cy"]
    crews = names.map(name => joined(name, :surveyor))
    for code in ["A", "B"] { record_manhole(crews[0], code, 0) }
    record_pipe(crews[0], between("P-1", "A", "B"))

    since = checkpoint()
    statuses = simulate(only: [], () => tasks.map_index(3, i => {
      if i < 2 { return crews[i].delete("/pipes/P-1").status() }
      crews[i].patch("/pipes/P-1", `{"length_mm":7}`).status()
    }))

    wait(2s)
    lines = removals_logged(since)
    expect statuses[..2].sorted() == [204, 404] and lines.size == 1
    logged = json.parse(lines[0])
    expect logged.at("by").text() == id_of(if statuses[0] == 204 { "ann" } else { "bo" })
    expect logged.at("pipe").at("length_mm").int() == if statuses[2] == 200 { 7 } else { 50_000 }
  })
}

test "whatever fails during a removal, the log has its line exactly if it was done" {
  set_time_limit(5m)
  path = each("/pipes/P-1", "/manholes/C")
  with_server(() => {
    sue = signed_in("sue")
    for code in ["A", "B", "C"] { record_manhole(sue, code, 0) }
    record_pipe(sue, between("P-1", "A", "B"))

    since = checkpoint()
    simulate(() => {
      _ = sue.delete(path)
      wait(100ms)
    })

    // A line that's written again after a crash is the same line.
    wait(1m)
    expect (sue.get(path).status(), Set.of(removals_logged(since)).size) is (200, 0) | (404, 1)
  })
}
