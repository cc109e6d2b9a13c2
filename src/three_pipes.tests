// One story from end to end, in which three pipes are recorded, corrected, searched for and
// downloaded. Each part goes on from the survey that the one before it left.
import server/scenarios { Reply, TestClient }
import ./helpers {
  between, codes_in, find, minimums_in, post_manhole, post_search, put_minimums, record_pipe,
  sheet_for, signed_in, verdict_in,
}
import ./main { with_server }
import ./pipes { Pipe }

fn judge_by_diameter(sue: TestClient) {
  record_pipe(sue, Pipe {
    ..between("P-1", "A", "B"),
    length_mm: 100_000,
    diameter_mm: 300,
    street: "Oak Street",
  })

  first = sue.get("/pipes/P-1")
  expect verdict_in(first) == "flat 3.0000 5.0000 200"
  expect first.contains(`"own_upstream_invert_mm":null,"own_downstream_invert_mm":null`)
  expect sue.get("/minimum-grade").json_at("by_diameter") == "[]"

  expect minimums_in(put_minimums(sue, 5, [(300, 2.2), (150, 6), (200, 4)]))
    == "5 150:6 200:4 300:2.2"
  expect verdict_in(sue.get("/pipes/P-1")) == "ok 3.0000 2.2000 0"
  for (diameter, verdict) in [
    ("299", "flat 3.0000 4.0000 100"),
    ("150", "flat 3.0000 6.0000 300"),
    ("149", "flat 3.0000 5.0000 200"),
    ("null", "flat 3.0000 5.0000 200"),
    ("300", "ok 3.0000 2.2000 0"),
  ] {
    expect verdict_in(sue.patch("/pipes/P-1", "\{\"diameter_mm\":{diameter}}")) == verdict
  }

  expect minimums_in(sue.put("/minimum-grade", `{"permille":4.5}`)) == "4.5 150:6 200:4 300:2.2"
  expect put_minimums(sue, 1, [(200, 4), (200, 3)]).status() == 400
  expect put_minimums(sue, 1, List.filled_by(51, i => (i + 1, 4))).status() == 400
  expect sue.put("/minimum-grade", `{"permille":1,"by_diameter":null}`).status() == 400
  expect minimums_in(sue.get("/minimum-grade")) == "4.5 150:6 200:4 300:2.2"
}

fn drop_into_c(sue: TestClient, invert: Str) -> Reply {
  sue.patch("/pipes/P-2", "\{\"own_downstream_invert_mm\":{invert}}")
}

fn judge_by_own_invert(sue: TestClient) {
  record_pipe(sue, Pipe {
    ..between("P-2", "B", "C"),
    length_mm: 50_001,
    diameter_mm: 150,
    street: "Elm Road",
  })

  first = sue.get("/pipes/P-2")
  expect verdict_in(first) == "ok 19.9996 6.0000 0"
  expect verdict_in(drop_into_c(sue, "9699")) == "ok 6.0198 6.0000 0"
  expect verdict_in(drop_into_c(sue, "9700")) == "flat 5.9998 6.0000 1"
  expect drop_into_c(sue, "null").body == first.body
  expect ["9000", "12000", "8999", "12001"].map(invert => drop_into_c(sue, invert).status())
    == [200, 200, 400, 400]
  kept = drop_into_c(sue, "10020")
  expect verdict_in(kept) == "reverse -0.3999 6.0000 321"
    and kept.int_at("downstream_invert_mm") == 10_020
  expect sue.get("/manholes/C").int_at("invert_mm") == 9000
  expect sue.get("/catchments/C").int_at("accumulated_area_m2") == 300

  for change in [`{"invert_mm":10021}`, `{"rim_mm":10019}`] {
    refusal = sue.patch("/manholes/C", change)
    expect refusal.status() == 409 and refusal.text_at("error").contains("P-2")
  }

  expect sue.patch("/manholes/C", `{"invert_mm":10020}`).status() == 200
  expect sue.get("/pipes/P-2").body == kept.body
  expect sue.patch("/manholes/B", `{"invert_mm":10030}`).status() == 200
  expect verdict_in(sue.get("/pipes/P-2")) == "flat 0.1999 6.0000 291"
  expect verdict_in(sue.get("/pipes/P-1")) == "ok 2.7000 2.2000 0"
}

fn search_and_download(sue: TestClient) {
  record_pipe(sue, Pipe {
    ..between("P-3", "A", "B"),
    length_mm: 100_000,
    street: "Oak Street",
    own_upstream_invert_mm: 10_400,
  })

  expect verdict_in(sue.get("/pipes/P-3")) == "flat 3.7000 4.5000 80"
  expect codes_in(find(sue, "shortfall_mm > 0", "&sort=shortfall_mm")) == "P-3 P-2"
  saved = post_search(sue, "Short", "shortfall_mm > 0", "shortfall_mm").int_at("id")
  expect codes_in(sue.get("/searches/{saved}/pipes")) == "P-3 P-2"
  expect codes_in(find(sue, "slope_permille < minimum_permille")) == "P-2 P-3"
  expect codes_in(find(sue, "own_downstream_invert_mm = null")) == "P-1 P-3"

  p2 = "P-2|flat|0.1999|Elm Road||150|50001|B|10030|C|10020|6.0000|291"
  p3 = "P-3|flat|3.7000|Oak Street|||100000|A|10400|B|10030|4.5000|80"
  expect sheet_for(sue)[1..] == [p2, p3]
  expect sheet_for(sue, `street = "oak street"`)[1..] == [p3]
  expect sheet_for(sue, `flag = "ok"`) == sheet_for(sue)[..1]
  expect sue.get("/flagged.csv?filter={`flag = "reversed"`.percent_encode()}").status() == 400
}

fn move_ends(sue: TestClient) {
  expect sue.patch("/pipes/P-2", `{"downstream":"C"}`).int_at("own_downstream_invert_mm") == 10_020
  for change in [`{"upstream":"C"}`, `{"upstream":"C","own_upstream_invert_mm":10019}`] {
    expect sue.patch("/pipes/P-3", change).status() == 400
  }

  moved = sue.patch("/pipes/P-3", `{"upstream":"C","own_upstream_invert_mm":null}`)
  expect verdict_in(moved) == "reverse -0.1000 4.5000 460"
}

test "three pipes are judged by their own sizes and their own ends" with scenarios {
  with_server(() => {
    sue = signed_in("sue")
    for (code, rim, invert) in [("A", 13_000, 10_300), ("B", 12_500, 10_000), ("C", 12_000, 9000)] {
      expect post_manhole(sue, code, rim, invert, 100).status() == 201
    }

    judge_by_diameter(sue)
    judge_by_own_invert(sue)
    search_and_download(sue)
    move_ends(sue)
  })
}
