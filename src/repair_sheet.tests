import server/scenarios { TestClient }
import ./helpers {
  areas_in, between, find, joined, post_manhole, put_minimums, ranked_for, record_manhole,
  record_pipe, record_town, rows_in, sheet_for, signed_in,
}
import ./main { interrupted, with_server }
import ./pipes { Pipe }

with scenarios

test "the spreadsheet has the flagged pipes and no others, worst first" {
  with_server(() => {
    record_town(signed_in("sue"))
    ed = joined("ed", :engineer)
    expect sheet_for(ed) == [
      "code|flag|slope_permille|street|material|diameter_mm|length_mm|upstream|upstream_invert_mm|downstream|downstream_invert_mm|minimum_permille|shortfall_mm",
      "P3|reverse|-1.0000|Rue de l'Église|clay|450|50000|C|400|D|450|5.0000|300",
      "P2|flat|2.0000|Oak Street|Clay|300|50000|B|500|C|400|5.0000|150",
    ]

    expect ed.get("/flagged.csv").header("content-disposition").contains("flagged-pipes.csv")
    expect joined("ann", :surveyor).get("/flagged.csv").status() == 403
  })
}

test "an empty survey's spreadsheet is a byte order mark and one line of headings" {
  with_server(() => {
    sue = signed_in("sue")
    headings = "code,flag,slope_permille,street,material,diameter_mm,length_mm,upstream,"
      + "upstream_invert_mm,downstream,downstream_invert_mm,minimum_permille,shortfall_mm"
    expect sue.get("/flagged.csv").body == "\u{feff}{headings}\r\n"
    expect sue.get("/flagged.csv?rank=area").body == "\u{feff}{headings},accumulated_area_m2\r\n"
  })
}

test "the spreadsheet follows a corrected invert and a new minimum" {
  with_server(() => {
    sue = signed_in("sue")
    record_town(sue)
    _ = sue.patch("/manholes/D", `{"invert_mm":250}`)
    _ = sue.put("/minimum-grade", `{"permille":2}`)
    expect sheet_for(sue)[1..] == ["P4|flat|1.0000||||50000|D|250|E|200|2.0000|50"]
  })
}

test "a filter keeps the flagged pipes that a search finds, in the spreadsheet's own order" {
  with_server(() => {
    sue = signed_in("sue")
    record_town(sue)
    [heading, p3, p2] = sheet_for(sue) else panic("two pipes are flagged")
    for filter in ["", "  ", `material = "CLAY"`, "diameter_mm != 1"] {
      expect sheet_for(sue, filter) == [heading, p3, p2]
    }

    for filter in [
      `street = " oak STREET"`,
      `code in ("p1", "p2")`,
      `flag = "ok" or shortfall_mm = 150`,
    ] {
      expect sheet_for(sue, filter) == [heading, p2]
    }

    expect sheet_for(sue, `flag = "ok"`) == [heading]
    for refused in ["sort=code", "sort=colour", "limit=1"] {
      expect sue.get("/flagged.csv?{refused}").status() == 400
    }
  })
}

// A filter with this many comparisons.
fn long_filter(terms: Size) -> Text { List.filled_by(terms, i => "length_mm != {i}").join(" and ") }

test "the spreadsheet refuses just the filters that a search does, in the same words" {
  with_server(() => {
    sue = signed_in("sue")
    record_town(sue)
    refused: [Text] = [
      `flag = "reversed"`,
      "slope_permille <",
      "colour = 1",
      `shortfall_mm = "long"`,
      "street = \"\u{0}\"",
      "not ".repeat(200) + "true",
      long_filter(501),
    ]

    for filter in refused {
      (search, sheet) =
        (find(sue, filter), sue.get("/flagged.csv?filter={filter.percent_encode()}"))
      expect search.status() == 400 and sheet.status() == 400 and sheet.body == search.body
      ranked = sue.get("/flagged.csv?rank=area&filter={filter.percent_encode()}")
      expect ranked.status() == 400 and ranked.body == search.body
    }

    expect find(sue, long_filter(500)).status() == 200
    expect sheet_for(sue, long_filter(500)) == sheet_for(sue)
    expect ranked_for(sue, long_filter(500)) == ranked_for(sue)
    expect joined("ann", :surveyor).get("/flagged.csv?filter=colour").status() == 403
  })
}

test "a filtered download goes by the list and the own inverts of one moment" {
  with_server(() => {
    sue = signed_in("sue")
    for code in ["A", "B"] { record_manhole(sue, code, 0) }
    record_pipe(sue, Pipe {
      ..between("P1", "A", "B"),
      diameter_mm: 300,
      own_upstream_invert_mm: 50,
    })

    // The pipe is 450 short, then 50, and then 100. Its last invert and its first minimum would
    // make it 500 short, and a filter that ran before the row was read would let in the 50.
    for half_seconds in 0..16 {
      _ = put_minimums(sue, 0, [(300, 10)])
      _ = sue.patch("/pipes/P1", `{"own_upstream_invert_mm":50}`)
      sheet = interrupted(
        half_seconds,
        () => sheet_for(sue, "shortfall_mm > 50"),
        () => {
          expect put_minimums(sue, 0, [(200, 2)]).status() == 200
          expect sue.patch("/pipes/P1", `{"own_upstream_invert_mm":0}`).status() == 200
        },
      )

      expect sheet[1..].join("\n") is "P1|flat|1.0000|||300|50000|A|50|B|0|10.0000|450" | ""
        | "P1|flat|0.0000|||300|50000|A|0|B|0|2.0000|100"
    }
  })
}

test "a download goes by the minimum and the measurements of one moment" {
  with_server(() => {
    sue = signed_in("sue")
    record_manhole(sue, "A", 300)
    record_manhole(sue, "B", 0)
    record_pipe(sue, between("P1", "A", "B"))

    // The pipe meets the minimum at every moment, but its new slope is below the old minimum.
    for half_seconds in 0..16 {
      sheet = interrupted(
        half_seconds,
        () => sheet_for(sue),
        () => {
          expect sue.put("/minimum-grade", `{"permille":2}`).status() == 200
          expect sue.patch("/manholes/A", `{"invert_mm":150}`).status() == 200
        },
      )

      expect sheet.size == 1 and sheet[0].starts_with("code|flag|")
      expect sue.patch("/manholes/A", `{"invert_mm":300}`).status() == 200
      expect sue.put("/minimum-grade", `{"permille":5}`).status() == 200
    }
  })
}

test "a spreadsheet won't run what a crew typed, or take a code for a number" {
  with_server(() => {
    sue = signed_in("sue")
    record_manhole(sue, "A", -20)
    record_manhole(sue, "B", -20)
    record_pipe(sue, Pipe { ..between("007", "A", "B"), street: "=1+1", material: `6", clay` })
    expect sheet_for(sue)[1..] == [`'007|flat|0.0000|'=1+1|6", clay||50000|A|-20|B|-20|5.0000|250`]
  })
}

test "a spreadsheet won't take a code for a date" {
  with_server(() => {
    sue = signed_in("sue")
    for code in ["SEP-1", "MAR12"] { record_manhole(sue, code, 0) }
    record_pipe(sue, between("DEC-12", "SEP-1", "MAR12"))
    expect sheet_for(sue)[1..] == ["'DEC-12|flat|0.0000||||50000|'SEP-1|0|'MAR12|0|5.0000|250"]
  })
}

// ## Ranking by area

fn record_two_streets(sue: TestClient) {
  for (code, invert, area) in [
    ("A", 10_400, 100),
    ("B", 10_500, 200),
    ("C", 10_000, 400),
    ("D", 9800, 800),
    ("E", 9000, 1600),
    ("F", 8900, 100),
  ] {
    expect post_manhole(sue, code, 20_000, invert, area).status() == 201
  }

  for (code, from, to, street) in [
    ("P-1", "A", "C", "Oak Street"),
    ("P-2", "B", "C", "Oak Street"),
    ("P-5", "F", "E", "Oak Street"),
    ("P-3", "C", "D", "Elm Road"),
    ("P-4", "D", "E", "Elm Road"),
  ] {
    record_pipe(sue, Pipe { ..between(code, from, to), length_mm: 100_000, street })
  }
}

test "ranking adds each pipe's area, puts the largest first, and follows the survey" {
  with_server(() => {
    sue = signed_in("sue")
    record_two_streets(sue)
    p5 = "P-5|reverse|-1.0000|Oak Street|||100000|F|8900|E|9000|5.0000|600"
    p3 = "P-3|flat|2.0000|Elm Road|||100000|C|10000|D|9800|5.0000|300"
    p1 = "P-1|flat|4.0000|Oak Street|||100000|A|10400|C|10000|5.0000|100"
    usual = sheet_for(sue)
    expect usual[0].ends_with("|shortfall_mm") and usual[1..] == [p5, p3, p1]
    expect sue.get("/flagged.csv?rank=").body == sue.get("/flagged.csv").body

    heading = "{usual[0]}|accumulated_area_m2"
    expect ranked_for(sue) == [heading, "{p3}|700", "{p5}|100", "{p1}|100"]
    expect sue.get("/flagged.csv?rank=area&sort=-code").status() == 400

    expect ranked_for(sue, `street = "elm road"`) == [heading, "{p3}|700"]
    expect ranked_for(sue, `flag = "ok"`) == [heading]
    misspelled = `flag = "reversed"`.percent_encode()
    expect sue.get("/flagged.csv?rank=area&filter={misspelled}").status() == 400

    expect sue.patch("/manholes/A", `{"area_m2":101}`).status() == 200
    expect areas_in(ranked_for(sue)) == "P-3:701 P-1:101 P-5:100"

    expect post_manhole(sue, "G", 20_000, 10_000, 0).status() == 201
    record_pipe(sue, Pipe { ..between("P-0", "A", "G"), length_mm: 100_000 })
    expect areas_in(ranked_for(sue)) == "P-3:701 P-0:101 P-1:101 P-5:100"

    expect sue.delete("/pipes/P-2").status() == 204
    expect sue.patch("/manholes/F", `{"area_m2":0}`).status() == 200
    expect areas_in(ranked_for(sue)) == "P-3:501 P-0:101 P-1:101 P-5:0"
  })
}

test "a ranked row has the same marked cells as the usual one, and then a plain area" {
  with_server(() => {
    sue = signed_in("sue")
    expect post_manhole(sue, "SEP-1", 9000, -20, 7).status() == 201
    expect post_manhole(sue, "MH-2", 9000, 0, 0).status() == 201
    record_pipe(sue, Pipe {
      ..between("007", "SEP-1", "MH-2"),
      street: "=1+1",
      material: `6", clay`,
    })

    row = `'007|reverse|-0.4000|'=1+1|6", clay||50000|'SEP-1|-20|MH-2|0|5.0000|270`
    expect sheet_for(sue)[1..] == [row] and ranked_for(sue)[1..] == ["{row}|7"]
  })
}

test "area is the only rank, and only those who may download get it" {
  with_server(() => {
    (ed, ann) = (joined("ed", :engineer), joined("ann", :surveyor))
    for rank in ["slope", "AREA", "area%20", "%20", "-area", "null", "0", "area&rank=slope"] {
      expect ed.get("/flagged.csv?rank={rank}").status() == 400
    }

    ranked = ed.get("/flagged.csv?rank=area")
    expect rows_in(ranked).size == 1
    expect ranked.header("content-disposition").contains("flagged-pipes.csv")
    for rank in ["area", "slope"] { expect ann.get("/flagged.csv?rank={rank}").status() == 403 }
  })
}

test "a pipe that's recorded backwards on the trunk doesn't bury the trunk's repairs" {
  with_server(() => {
    sue = signed_in("sue")
    for (code, invert, area) in [
      ("T1", 1300, 300_000),
      ("T2", 1200, 300_000),
      ("T3", 1150, 300_000),
      ("OUT", 1050, 0),
      ("L1", 1060, 0),
    ] {
      expect post_manhole(sue, code, 9000, invert, area).status() == 201
    }

    for (code, from, to) in [
      ("P1", "T1", "T2"),
      ("P2", "T2", "T3"),
      ("P3", "T3", "OUT"),
      ("PL", "L1", "OUT"),
    ] {
      record_pipe(sue, between(code, from, to))
    }

    expect areas_in(ranked_for(sue)) == "P3:900000 P2:600000 P1:300000 PL:0"
    record_pipe(sue, between("BACK", "T3", "T2"))
    expect areas_in(ranked_for(sue)) == "BACK: P2: P3: P1:300000 PL:0"
    expect areas_in(ranked_for(sue, `flag = "flat"`)) == "P2: P3: P1:300000 PL:0"
    expect sheet_for(sue)[1..].map(row => Text(row.cut('|').0)).join(" ") == "BACK PL P2 P1 P3"
  })
}

test "a pipe that leaves a loop's manhole has no area, and is ranked first" {
  with_server(() => {
    sue = signed_in("sue")
    for (code, invert, area) in [
      ("A", 0, 0),
      ("B", 0, 10),
      ("C", 50, 100),
      ("D", 0, 1000),
      ("E", 0, 1),
    ] {
      record_manhole(sue, code, invert, area)
    }

    for code in ["AB", "BC", "CB", "CD", "DE"] {
      record_pipe(sue, between(code, code[..1], code[1..]))
    }

    expect areas_in(ranked_for(sue)) == "BC: CB: CD: DE:1110 AB:0"
    expect sue.delete("/pipes/CB").status() == 204
    expect areas_in(ranked_for(sue)) == "DE:1110 CD:110 BC:10 AB:0"
  })
}

test "a ranked download has the pipes and the areas of one moment" {
  with_server(() => {
    sue = signed_in("sue")
    for code in ["A", "B"] { record_manhole(sue, code, 0, 1) }
    record_pipe(sue, between("AB", "A", "B"))

    // One request changes both A's invert and its area. Then CA and its manhole go, so a download
    // that read the network after the pipes would have a pipe with no manhole.
    var seen = Set<Text>()
    for half_seconds in 0..24 {
      record_manhole(sue, "C", 0, 100)
      record_pipe(sue, between("CA", "C", "A"))
      sheet = interrupted(
        half_seconds,
        () => ranked_for(sue),
        () => {
          expect sue.patch("/manholes/A", `{"invert_mm":250,"area_m2":10}`).status() == 200
          expect sue.delete("/pipes/CA").status() == 204
          expect sue.delete("/manholes/C").status() == 204
        },
      )

      expect areas_in(sheet) is "AB:101 CA:100" | "CA:100" | ""
      seen.add(areas_in(sheet))
      expect sue.patch("/manholes/A", `{"invert_mm":0,"area_m2":1}`).status() == 200
    }

    // The changes came both before the download's moment and after it.
    expect seen.has("") and seen.has("AB:101 CA:100")
  })
}
