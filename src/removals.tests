import json
import server/scenarios { Checkpoint, TestClient, checkpoint, wait }
import ./main { with_server }
import ./manholes { post_manhole, record_manhole }
import ./people { joined }
import ./pipes { Pipe, between, record_pipe }
import ./sign_in { try_login }

with scenarios

// The lines that README.md says to look for, once any that's on its way has come.
fn removals_logged(since: Checkpoint) -> List<Text> {
  wait(100ms)
  since.log_lines().filter(line => line.contains(`"msg":"removed"`))
}

fn id_of(name: Str) -> Text { try_login(name, "{name}'s password").text_at("id") }

// Removes a manhole or a pipe, and records it again from the log alone.
fn remove_and_restore(ann: TestClient, id: Str, kind: Str, code: Str) {
  path: Text = "/{kind}s/{code}"
  (before, since) = (ann.get(path).body, checkpoint())
  removal = ann.delete(path)
  expect removal.status() == 204 and removal.body == "" and ann.get(path).status() == 404

  lines = removals_logged(since)
  expect lines.size == 1 and lines[0].is_ascii()
  logged = json.parse(lines[0])
  expect logged.at("by").text() == id
  expect ann.post("/{kind}s", logged.at(kind).as_written()).status() == 201
  expect ann.get(path).body == before
}

test "the log says who removed a pipe or a manhole, with JSON that records it again" {
  with_server(() => {
    ann = joined("ann", :surveyor)
    for (code, invert) in [("A", 1300), ("B", 1000), ("C", -20)] {
      expect post_manhole(ann, code, 9000, invert, 700).status() == 201
    }

    record_pipe(ann, Pipe {
      ..between("P-1", "A", "B"),
      diameter_mm: 300,
      material: "Clay",
      street: `O'Neill "Old" Straße`,
      own_downstream_invert_mm: 1100,
    })

    remove_and_restore(ann, id_of("ann"), "pipe", "P-1")
    expect ann.get("/pipes/P-1").json_at("own_upstream_invert_mm") == "null"
    remove_and_restore(ann, id_of("ann"), "manhole", "C")
  })
}

test "a removal that's refused writes no line" {
  with_server(() => {
    (ann, ed) = (joined("ann", :surveyor), joined("ed", :engineer))
    for code in ["A", "B"] { record_manhole(ann, code, 0) }
    record_pipe(ann, between("P-1", "A", "B"))

    since = checkpoint()
    expect ann.delete("/manholes/A").status() == 409 and ed.delete("/pipes/P-1").status() == 403
    for path in ["/pipes/P-2", "/manholes/C"] { expect ann.delete(path).status() == 404 }
    expect removals_logged(since).is_empty()
  })
}
