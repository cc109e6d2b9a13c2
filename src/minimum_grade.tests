import tasks
import server/scenarios
import ./helpers {
  between, joined, minimums_in, put_minimums, record_manhole, record_pipe, signed_in,
}
import ./main { with_server }

with scenarios

test "the minimum grade is 5 per thousand until a supervisor changes it" {
  with_server(() => {
    (sue, ed) = (signed_in("sue"), joined("ed", :engineer))
    expect ed.get("/minimum-grade").body == `{"permille":5.0000,"by_diameter":[]}`
    expect ed.put("/minimum-grade", `{"permille":1}`).status() == 403
    for bad in ["-1", "1000.0001", "0.00001"] {
      expect sue.put("/minimum-grade", "\{\"permille\":{bad}}").status() == 400
    }

    expect sue.put("/minimum-grade", `{"permille":2.5}`).status() == 200
    expect ed.get("/minimum-grade").body == `{"permille":2.5000,"by_diameter":[]}`
  })
}

test "a list by diameter is shown in order, and is replaced, kept or cleared" {
  with_server(() => {
    sue = signed_in("sue")
    expect minimums_in(put_minimums(sue, 5, [(1000, 1), (90, 6), (200, 4)]))
      == "5 90:6 200:4 1000:1"
    expect minimums_in(put_minimums(sue, 5, [(200, 3), (250, 7)])) == "5 200:3 250:7"
    expect minimums_in(sue.put("/minimum-grade", `{"permille":4.5}`)) == "4.5 200:3 250:7"
    expect minimums_in(sue.get("/minimum-grade")) == "4.5 200:3 250:7"
    expect minimums_in(put_minimums(sue, 2, [])) == "2"
  })
}

test "a bad list by diameter is refused, and nothing in its request takes effect" {
  with_server(() => {
    sue = signed_in("sue")
    expect put_minimums(sue, 5, List.filled_by(50, i => (i + 1, 6))).int_at("by_diameter.size")
      == 50
    before = sue.get("/minimum-grade").body
    expect put_minimums(sue, 1, List.filled_by(51, i => (i + 1, 6))).status() == 400
    expect put_minimums(sue, 1, [(200, 4), (300, 2), (200, 4)]).text_at("code")
      == "repeated_diameter"
    for list in [
      `null`,
      `{}`,
      `[null]`,
      `[{"from_diameter_mm":200}]`,
      `[{"permille":4}]`,
      `[{"from_diameter_mm":null,"permille":4}]`,
      `[{"from_diameter_mm":0,"permille":4}]`,
      `[{"from_diameter_mm":100001,"permille":4}]`,
      `[{"from_diameter_mm":200.5,"permille":4}]`,
      `[{"from_diameter_mm":200,"permille":-1}]`,
      `[{"from_diameter_mm":200,"permille":1000.0001}]`,
      `[{"from_diameter_mm":200,"permille":0.00001}]`,
    ] {
      expect sue.put("/minimum-grade", "\{\"permille\":1,\"by_diameter\":{list}}").status() == 400
    }

    expect sue.put("/minimum-grade", `{"by_diameter":[]}`).status() == 400
    expect sue.get("/minimum-grade").body == before
  })
}

test "a pipe's minimum is that of the last row that its diameter reaches, or else the town's" {
  with_server(() => {
    sue = signed_in("sue")
    for code in ["A", "B"] { record_manhole(sue, code, 0) }
    record_pipe(sue, between("P1", "A", "B"))
    _ = put_minimums(sue, 5, [(100_000, 1000), (1000, 0), (2, 6), (999, 0.0001)])
    for (diameter, minimum, flag) in [
      ("1", "5.0000", "flat"),
      ("2", "6.0000", "flat"),
      ("998", "6.0000", "flat"),
      ("999", "0.0001", "flat"),
      ("1000", "0.0000", "ok"),
      ("99999", "0.0000", "ok"),
      ("100000", "1000.0000", "flat"),
      ("null", "5.0000", "flat"),
    ] {
      shown = sue.patch("/pipes/P1", "\{\"diameter_mm\":{diameter}}")
      expect shown.json_at("minimum_permille") == minimum and shown.text_at("flag") == flag
    }
  })
}

test "of two lists that are sent at once, one is kept whole" {
  with_server(() => {
    sue = signed_in("sue")
    shown = simulate(only: [], () => tasks.map_index(2, i => {
      minimums_in(
        if i == 0 {
          put_minimums(sue, 1, [(100, 1), (200, 1)])
        } else {
          put_minimums(sue, 2, [(200, 2), (300, 2)])
        }
      )
    }))

    expect shown == ["1 100:1 200:1", "2 200:2 300:2"]
    expect shown.has(minimums_in(sue.get("/minimum-grade")))
  })
}
