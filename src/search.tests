import fake_net
import json
import random
import unicode
import server/scenarios { TestClient }
import server/test_db
import ./database
import ./grade { Minimum }
import ./helpers {
  between, codes_in, expect_flags_named, find, joined, pages_of, post_search, record_manhole,
  record_oaks, record_pipe, record_town, sheet_for, signed_in,
}
import ./main { change_rows, with_server, with_upgraded_server }
import ./pipes { Pipe }

test "an engineer searches by grade, diameter, material or street" with scenarios {
  with_server(() => {
    record_town(signed_in("sue"))
    ed = joined("ed", :engineer)
    for (filter, codes) in [
      ("", "P1 P2 P3 P4"),
      ("slope_permille >= 2 and slope_permille < 5.5", "P2 P4"),
      (`flag != "ok"`, "P2 P3"),
      ("slope_permille < minimum_permille", "P2 P3"),
      ("shortfall_mm > 0", "P2 P3"),
      ("shortfall_mm in (0, 300)", "P1 P3 P4"),
      ("diameter_mm >= 300", "P2 P3"),
      ("diameter_mm = null", "P4"),
      (`material = "CLAY"`, "P2 P3"),
      (`material in ("pvc", "iron") or flag = "reverse"`, "P1 P3"),
      (`street contains "ÉGLISE"`, "P3"),
      (`street contains "%"`, ""),
      (`street = "x'; drop table pipe; --"`, ""),
    ] {
      expect codes_in(find(ed, filter)) == codes
    }
  })
}

test "a search finds a pipe by its corrected street" with scenarios {
  with_server(() => {
    sue = signed_in("sue")
    record_town(sue)
    _ = sue.patch("/pipes/P1", `{"street":"Elm Road"}`)
    _ = sue.patch("/pipes/P2", `{"street":null}`)
    expect codes_in(find(sue, `street starts_with "elm" or street starts_with "oak"`)) == "P1"
  })
}

test "a search for a whole word doesn't find it inside another" with scenarios {
  with_server(() => {
    sue = signed_in("sue")
    record_town(sue)
    _ = sue.patch("/pipes/P2", `{"street":"Oakland Road"}`)
    _ = sue.patch("/pipes/P3", `{"street":"East Road"}`)
    expect codes_in(find(sue, `street starts_with "Oak "`)) == "P1"
    expect codes_in(find(sue, `not street contains " St"`)) == "P2 P3 P4"
  })
}

test "a pattern has to match all of a street or a code, in any case" with scenarios {
  with_server(() => {
    sue = signed_in("sue")
    record_oaks(sue)
    expect codes_in(find(sue, `street like "oak %"`)) == "P1 P3"
    expect codes_in(find(sue, `code like "p_"`)) == "P1 P2 P3"
    expect codes_in(find(sue, `street like "oak"`)) == ""
  })
}

// Each text of up to three of these characters.
fn short_texts(characters: [Str]) -> List<Text> {
  var texts: List<Text> = [""]
  for _ in 0..3 {
    texts = [Text("")] + texts.flat_map(text => characters.map(last => Text("{text}{last}")))
  }

  texts
}

test "a search by any short text finds what a plain comparison of the names does" with scenarios {
  set_time_limit(2m)
  with_server(() => {
    sue = signed_in("sue")
    for code in ["A", "B"] { record_manhole(sue, code, 0) }
    names = short_texts(["É", " "]).filter(name => not name.is_blank())
    for i, name in names {
      record_pipe(sue, Pipe {
        ..between("P{i.zero_pad(2)}", "A", "B"),
        street: name,
        material: name,
      })
    }

    for field in ["street", "material"] {
      for text in short_texts(["é", " "]) {
        conditions: [Text] = [
          "{field} contains '{text}'",
          "{field} starts_with '{text}'",
          "{field} = '{text}'",
          "not ({field} in ('{text}') or '{text}' < {field})",
        ]

        sought = text.replace("   ", " ").replace("  ", " ")
        for which, condition in conditions {
          var codes = List<Text>()
          for i, typed in names {
            (name, whole) = (unicode.lower(typed.trim()), text.trim())
            if [
              name.contains(sought),
              name.starts_with(sought),
              name == whole,
              name < whole,
            ][which] {
              codes.push("P{i.zero_pad(2)}")
            }
          }

          expect (condition, codes_in(find(sue, condition))) == (condition, codes.join(" "))
        }
      }
    }
  })
}

test "results are sorted, and come a page at a time" with scenarios {
  with_server(() => {
    sue = signed_in("sue")
    record_town(sue)
    first = sue.get("/pipes?sort=slope_permille&limit=3")
    expect codes_in(first) == "P3 P2 P4"
    expect codes_in(sue.get("/pipes?sort=slope_permille&after={first.text_at("next")}")) == "P1"
  })
}

// Follows a search to its end, a pipe at a time.
fn codes_by_pages(client: TestClient, sort: Str) -> List<Text> {
  pages_of(client, "/pipes?sort={sort}&limit=1").map(page => codes_in(page))
}

test "a missing own invert is compared and sorted as a missing diameter is" with scenarios {
  field = each("own_upstream_invert_mm", "own_downstream_invert_mm")
  with_server(() => {
    sue = signed_in("sue")
    for code in ["A", "B"] { record_manhole(sue, code, 0) }
    for code in ["P1", "P2", "P3", "P4"] { record_pipe(sue, between(code, "A", "B")) }
    for (code, value) in [("P2", 300), ("P4", 200)] {
      _ = sue.patch(
        "/pipes/{code}",
        json.object().put(field, value).put("diameter_mm", value).finish(),
      )
    }

    for (filter, codes) in [
      ("? = null", "P1 P3"),
      ("? != null", "P2 P4"),
      ("? < 300", "P4"),
      ("? != 300", "P1 P3 P4"),
      ("not ? in (0, 200)", "P1 P2 P3"),
    ] {
      for name in [field, "diameter_mm"] {
        expect codes_in(find(sue, filter.replace("?", name))) == codes
      }
    }

    for sign in ["", "-"] {
      expect codes_by_pages(sue, "{sign}{field}") == codes_by_pages(sue, "{sign}diameter_mm")
    }
  })
}

test "a search that makes no sense is refused" with scenarios {
  with_server(() => {
    sue = signed_in("sue")
    for filter in ["slope_permille <", "colour = 1", `diameter_mm = "wide"`, "street = \"\u{0}\""] {
      expect find(sue, filter).status() == 400
    }

    expect sue.get("/pipes?sort=colour").status() == 400
  })
}

test "a search goes by the same slope and flag as a reply shows" with scenarios {
  with_server(() => {
    sue = signed_in("sue")
    var cases: List<(Int, Int)> = [
      (1, 10_000_000),
      (-1, 10_000_000),
      (0, 1),
      (250, 50_000),
      (250, 50_001),
      (-100, 30_000),
      (9_999_999, 1),
    ]
    var rng = random.new(7)
    for _ in 0..10 { cases.push((rng.below(1000) - 300, rng.below(120_000) + 1)) }

    record_manhole(sue, "OUT", 0)
    for i, (fall, length_mm) in cases {
      record_manhole(sue, "M{i}", fall)
      record_pipe(sue, Pipe { ..between("P{i}", "M{i}", "OUT"), length_mm })
      shown = sue.get("/pipes/P{i}")
      same = "slope_permille = {shown.json_at("slope_permille")} and flag = {shown.json_at("flag")}"
      expect codes_in(find(sue, "code = 'P{i}' and {same}")) == "P{i}"
    }
  })
}

test "a search by flag follows the minimum grade, even if it was saved before that changed"
    with scenarios {
  with_server(() => {
    sue = signed_in("sue")
    record_town(sue)
    saved = sue.post("/searches", `{"name":"Flat","filter":"flag = 'flat'"}`).int_at("id")
    for (minimum, flat, ok) in [
      ("5.0001", "P2 P4", "P1"),
      ("2", "", "P1 P2 P4"),
      ("2.0001", "P2", "P1 P4"),
      ("1000", "P1 P2 P4", ""),
      ("0", "", "P1 P2 P4"),
    ] {
      expect sue.put("/minimum-grade", "\{\"permille\":{minimum}}").status() == 200
      for (flag, codes) in [("flat", flat), ("ok", ok), ("reverse", "P3")] {
        found = find(sue, "flag = '{flag}'")
        expect codes_in(found) == codes
        for i in 0..found.int_at("items.size") { expect found.text_at("items.{i}.flag") == flag }
      }

      expect codes_in(sue.get("/searches/{saved}/pipes")) == flat
    }
  })
}

// A pipe of each length runs each way between every two manholes. The numbers include the ends of
// their ranges, and give slopes that are at, just under and just over the minimums below.
const grid: Sql = """
  insert into manhole
    select 'M' || n, 10000000, invert, 0
    from unnest(array[-10000000, -249, -1, 0, 0, 1, 100, 250, 7919, 9999999, 10000000])
      with ordinality inverts (invert, n);
  insert into pipe (code, upstream, downstream, length_mm)
    select above.code || below.code || '.' || length, above.code, below.code, length
    from manhole above, manhole below,
      unnest(array[1, 3, 7, 1000, 29999, 30000, 49999, 50000, 50001, 5000001, 9999999, 10000000]) length
    where above.code <> below.code
  """

fn database_with_grid() -> test_db.Stored {
  test_db.new(database.Migrations.steps + [db.step("grid", grid)])
}

test "the rules in SQL agree with the proved ones, for 1,320 pipes at each of 12 minimums"
    with fake_net.Network = test_db.network(),
      Net = fake_net.FakeNet {},
      test_db.TestDb = database_with_grid() {
  minimums: [Minimum] = [
    0, 0.0001, 0.0002, 0.02, 2, 3.3333, 3.3334, 4.9999, 5, 5.0001, 999.9999, 1000,
  ]
  test_db.connect(connection => with db.Pool = db.new_pool(), db.Db = connection {
    for minimum in minimums {
      _ = db.must_change("update minimum_grade set permille = {minimum} where is_only_row")
      rows = db.all<Searchable>("select * from {searchable()}")
      expect rows.all(row => row.measured.minimum_permille == minimum)
      expect rows.size == 1320 and rows.any(row => row.slope_permille == minimum)
      for row in rows {
        proved = row.measured.graded()
        expect (row.slope_permille, row.flag[..]) == (proved.slope_permille, proved.flag.name)
        expect row.shortfall_mm == proved.shortfall_mm
      }
    }
  })
}

// ## Flags and codes

// P-1 is reverse, P-2 is flat and P-3 is ok.
fn record_one_of_each_flag(client: TestClient) {
  for i, invert in [10_150, 10_175, 10_170, 9670] { record_manhole(client, "MH-{i + 1}", invert) }
  for n in 1..=3 {
    record_pipe(client, between("P-{n}", "MH-{n}", "MH-{n + 1}"))
  }
}

test "a filter's flags and codes match in any case, and a path's code doesn't" with scenarios {
  with_server(() => {
    sue = signed_in("sue")
    record_one_of_each_flag(sue)
    for (filter, codes) in [
      (`flag = "Reverse"`, "P-1"),
      (`flag != "OK"`, "P-1 P-2"),
      (`flag in ("FLAT", " ok ")`, "P-2 P-3"),
      (`code = "p-1"`, "P-1"),
      (`code < "p-2"`, "P-1"),
      (`upstream in ("mh-2", "Mh-3")`, "P-2 P-3"),
      (`code = "p-9"`, ""),
    ] {
      expect (filter, codes_in(find(sue, filter))) == (filter, codes)
    }

    expect sue.get("/pipes/p-1").status() == 404
  })
}

// One side of a comparison: a field, or else a text in quotes.
fn side_of(pipe: Map<Text, Text>, side: Str) -> Text { pipe.get(side) else side.trim_chars("'") }

// Whether a pipe passes a comparison. Codes are in order as they're recorded, in capitals, where
// '_' comes after the letters. Flags and names are in order as they are in lower case.
fn passes(pipe: Map<Text, Text>, left: Str, comparison: Str, right: Str) -> Bool {
  var a = side_of(pipe, left).upper_ascii(), b = side_of(pipe, right).upper_ascii()
  if [left, right].any(side => side is "flag" | "street" | "material") {
    (a, b) = (a.lower_ascii(), b.lower_ascii())
  }

  match comparison {
    "=" | "in" => a == b
    "!=" | "not in" => a != b
    "<" => a < b
    "<=" => a <= b
    ">" => a > b
    ">=" => a >= b
    "contains" => a.contains(b)
    else => a.starts_with(b)
  }
}

// Records pipes whose codes, flags and names spell the same few words. Returns each one's fields,
// in order of code.
fn record_lookalikes(client: TestClient) -> List<Map<Text, Text>> {
  for (code, invert) in [("FLAT", 1000), ("OK", 999), ("O_K", 0)] {
    record_manhole(client, code, invert)
  }

  listed: [(Text, Text, Text, Text, Text)] = [
    ("FLAT", "FLAT", "OK", "flat", "Ok"),
    ("OAK", "OK", "FLAT", "reverse", "oak"),
    ("OK", "OK", "O_K", "ok", "OK"),
    ("O_K", "FLAT", "O_K", "ok", "o_k"),
    ("REVERSE", "O_K", "OK", "reverse", "Reverse"),
  ]

  listed.map(((code, upstream, downstream, flag, street)) => {
    record_pipe(client, Pipe { ..between(code, upstream, downstream), street, material: street })
    Map<Text, Text>.of_pairs([
      ("code", code),
      ("upstream", upstream),
      ("downstream", downstream),
      ("flag", flag),
      ("street", street),
      ("material", street),
    ])
  })
}

test "every comparison of a flag or a code finds what a plain one does, whatever the case"
    with scenarios {
  set_time_limit(2m)
  field = each("code", "upstream", "downstream", "flag")
  with_server(() => {
    sue = signed_in("sue")
    recorded = record_lookalikes(sue)
    expect codes_in(find(sue, "", "&sort=code")) == "FLAT OAK OK O_K REVERSE"

    var texts: List<Str> = ["'ok'", "'OK'", "'oK'", "'Flat'", "'REVERSE'", "'reverse'"]
    if field != "flag" { texts.extend(["'o_k'", "'O_K'", "'oak'", "'OaK'", "'o'"]) }

    var conditions = List<(Str, Str, Str)>()
    for other in texts + ["code", "upstream", "downstream", "flag", "street", "material"] {
      for comparison in ["=", "!=", "<", "<=", ">", ">=", "contains", "starts_with"] {
        conditions.extend([(field, comparison, other), (other, comparison, field)])
      }
    }

    for text in texts {
      conditions.extend([(field, "in", text), (field, "not in", text)])
    }

    for (left, comparison, right) in conditions {
      filter: Text = if comparison.ends_with("in") {
        "{left} {comparison} ({right})"
      } else {
        "{left} {comparison} {right}"
      }

      passing = recorded.filter(pipe => passes(pipe, left, comparison, right))
      expect (filter, codes_in(find(sue, filter)))
        == (filter, passing.map(pipe => side_of(pipe, "code")).join(" "))
    }
  })
}

test "a search for a flag that doesn't exist is refused, and isn't saved" with scenarios {
  with_server(() => {
    sue = signed_in("sue")
    record_one_of_each_flag(sue)
    for filter in [
      `flag = "reversed"`,
      `flag in ("flat", "backwards")`,
      `code = "P-1" or not flag != "okay"`,
    ] {
      expect_flags_named(find(sue, filter))
      expect_flags_named(post_search(sue, "Bad", filter))
    }

    expect sue.get("/searches").int_at("items.size") == 0
    expect codes_in(find(sue, `flag starts_with "rev"`)) == "P-1"
  })
}

// Each way to put a condition inside up to two others, including those that never need its answer.
fn nestings(condition: Str) -> List<Text> {
  var all: List<Text> = [condition]
  for _ in 0..2 {
    all = [Text(condition)] + all.flat_map(inner => {
      ["not (_)", "true or (_)", "(_) and code = 'X'"].map(outer => outer.replace("_", inner))
    })
  }

  all
}

test "a filter is refused exactly when it asks whether a flag is a text that no flag is"
    with scenarios {
  set_time_limit(2m)
  with_server(() => {
    sue = signed_in("sue")
    flags: List<Str> = ["ok", "FLAT", " Reverse "]
    for text in flags + ["", "rev", "reversed", "o k", "ok,flat"] {
      whether: [Text] = [
        "flag = '{text}'",
        "'{text}' = flag",
        "flag != '{text}'",
        "'{text}' != `flag`",
        "flag in ('{text}')",
        "flag not in ('ok', '{text}', 'flat')",
      ]

      for filter in whether.flat_map(condition => nestings(condition)) {
        expect (filter, find(sue, filter).status())
          == (filter, if flags.has(text) { 200 } else { 400 })
      }

      for comparison in ["<", "<=", ">", ">=", "contains", "starts_with", "like"] {
        expect find(sue, "flag {comparison} '{text}'").status() == 200
      }

      expect find(sue, "flag = null or code = '{text}' or street in ('{text}')").status() == 200
    }
  })
}

// ## Gaps and apostrophes

fn check_lookalike_streets(client: TestClient) {
  for (filter, codes) in [
    (`street = "oak street"`, "S1 S2 S3"),
    (`street = "oak   street"`, "S1 S2 S3"),
    (`street starts_with "Oak "`, "S1 S2 S3"),
    (`street contains "k s"`, "S1 S2 S3"),
    (`street != "Oak Street"`, "J1 J2 J3 S4 S5"),
    (`street = "St John's Road"`, "J1 J2"),
    (`street contains "john’s"`, "J1 J2"),
    (`material in ("vitrified clay")`, "J3"),
    (`code = "S1" and "‘t  Hof" in ("'t Hof")`, "S1"),
  ] {
    expect (filter, codes_in(find(client, filter))) == (filter, codes)
  }

  expect sheet_for(client, `street = "oak street"`)[1..] == [
    "S1|flat|0.0000|Oak Street|||50000|A|0|B|0|5.0000|250",
    "S2|flat|0.0000|Oak  Street|||50000|A|0|B|0|5.0000|250",
    "S3|flat|0.0000|Oak\u{a0}Street|||50000|A|0|B|0|5.0000|250",
  ]

  expect client.get("/pipes/J2").text_at("street") == "St John’s Road"
}

test "a search finds streets and materials that look the same, and shows them as typed"
    with scenarios {
  with_server(() => {
    sue = signed_in("sue")
    for code in ["A", "B"] { record_manhole(sue, code, 0) }
    for (code, street) in [
      ("S1", "Oak Street"),
      ("S2", "Oak  Street"),
      ("S3", "Oak\u{a0}Street"),
      ("S4", "Oakstreet"),
      ("S5", "Oakland Road"),
      ("J1", "St John's Road"),
      ("J2", "St John’s Road"),
      ("J3", "St Johns Road"),
    ] {
      record_pipe(sue, Pipe { ..between(code, "A", "B"), street })
    }

    expect sue.patch("/pipes/J3", `{"material":"Vitrified  clay"}`).status() == 200
    check_lookalike_streets(sue)
  })
}

// The same pipes, with the keys that an older build gave them.
const old_lookalikes: Sql = """
  insert into manhole values ('A', 9000, 0, 0), ('B', 9000, 0, 0);
  insert into pipe (code, upstream, downstream, length_mm, street, street_key)
    select code, 'A', 'B', 50000, street, lower(street)
    from (values
      ('S1', 'Oak Street'), ('S2', 'Oak  Street'), ('S3', 'Oak\u{a0}Street'), ('S4', 'Oakstreet'),
      ('S5', 'Oakland Road'), ('J1', 'St John''s Road'), ('J2', 'St John’s Road'),
      ('J3', 'St Johns Road')) typed (code, street);
  update pipe set material = 'Vitrified  clay', material_key = 'vitrified  clay' where code = 'J3'
  """

test "a saved search finds lookalikes that an older build recorded" with scenarios {
  with_upgraded_server(:before_plain_marks, old_lookalikes, () => {
    change_rows("""
      insert into saved_search select 1, id, 'Oak', 'street = "Oak Street"', '' from st_member
      """)

    sue = signed_in("sue")
    expect codes_in(sue.get("/searches/1/pipes")) == "S1 S2 S3"
    check_lookalike_streets(sue)
  })
}

// Every character up to U+3000, which is the last that Unicode calls a space.
fn characters() -> List<Char> {
  List.filled_by(0x3001, n => n).filter_map(n => Char.of(u32(n)))
}

// Types a plain text as anyone might, with one to three of `spaces` for each of its own, and any of
// the apostrophes.
fn retyped(plain: Str, spaces: [Char], edit rng: random.Rng) -> Text {
  var typed = ""
  for character in plain.chars {
    match character {
      ' ' => for _ in 0..=rng.below(3) { typed.push_char(spaces[rng.below(spaces.size)]) }
      '\'' => typed.add(["'", "‘", "’"][rng.below(3)])
      else => typed.push_char(character)
    }
  }

  typed
}

test "however gaps and apostrophes are typed, a search finds and sorts what a plain one does" (
  seed: u32,
) with scenarios {
  set_time_limit(5m)
  with_server(() => {
    sue = signed_in("sue")
    var rng = random.new(seed)
    spaces = characters().filter(character => character.is_space())
    recordable = spaces.filter(space => Int(space) >= 32)
    names = short_texts(["a", " ", "'"]).filter(name => name == name.trim() and name != "")

    // The pipes are in order of code, and in no order of name.
    for code in ["A", "B"] { record_manhole(sue, code, 0) }
    var recorded = List<Map<Text, Text>>()
    for i in 0..24 {
      code: Text = "P{i.zero_pad(2)}"
      street = names[rng.below(names.size)]
      material = if i % 3 == 0 { street } else { names[rng.below(names.size)] }
      recorded.push(Map.of_pairs([("code", code), ("street", street), ("material", material)]))
      record_pipe(sue, Pipe {
        ..between(code, "A", "B"),
        street: retyped(street, recordable, edit rng),
        material: retyped(material, recordable, edit rng),
      })
    }

    for field in ["street", "material"] {
      sorted = recorded.sorted_by(pipe => side_of(pipe, field))
      expect codes_in(find(sue, "", "&sort={field},code"))
        == sorted.map(pipe => side_of(pipe, "code")).join(" ")
    }

    for comparison in ["=", "!=", "<", "<=", ">", ">=", "contains", "starts_with", "in", "not in"] {
      for _ in 0..6 {
        // Each side is a field, or else a text, which goes by another name in the model.
        var sides = List<Text>(), written = List<Text>(), texts = List<(Text, Text)>()
        for side in ["left", "right"] {
          is_listed = side == "right" and comparison.ends_with("in")
          if not is_listed and ["street", "material"].get(rng.below(3)) is some(field) {
            sides.push(field)
            written.push(field)
            continue
          }

          plain = names[rng.below(names.size)]
          typed = retyped(plain, spaces, edit rng)
          texts.push((side, plain))
          sides.push(side)
          written.push(if is_listed { "(\"{typed}\")" } else { "\"{typed}\"" })
        }

        passing = recorded.filter(pipe => {
          var known = copy pipe
          for (side, plain) in texts { known[side] = plain }
          passes(known, sides[0], comparison, sides[1])
        })

        filter: Text = "{written[0]} {comparison} {written[1]}"
        expect (filter, codes_in(find(sue, filter)))
          == (filter, passing.map(pipe => side_of(pipe, "code")).join(" "))
      }
    }
  })
}

// A pipe for each character, which is in two runs in its street and twice alone in its material.
const old_characters: Sql = """
  insert into manhole values ('A', 9000, 0, 0), ('B', 9000, 0, 0);
  insert into pipe (code, upstream, downstream, length_mm, street, street_key, material, material_key)
    select lpad(n::text, 5, '0'), 'A', 'B', 50000,
      street, normalize(street), material, normalize(material)
    from generate_series(32, 12288) n,
      replace('a_ _b__c', '_', chr(n)) street, replace('a_b_c', '_', chr(n)) material
    where n <> 127
  """

test "of all the characters in an older build's names, just spaces and apostrophes are made alike"
    with scenarios {
  with_upgraded_server(:before_plain_marks, old_characters, () => {
    sue = signed_in("sue")
    spaces = characters().filter(character => character.is_space() and Int(character) >= 32)
    apostrophes: List<Char> = ['\'', '‘', '’']
    for (filter, alike) in [
      (`street = "a b c"`, spaces),
      (`material = "a b c"`, spaces),
      (`street = "a' 'b''c"`, apostrophes),
      (`material = "a'b'c"`, apostrophes),
    ] {
      expect codes_in(find(sue, filter)) == alike.map(one => Int(one).zero_pad(5)).join(" ")
    }
  })
}
