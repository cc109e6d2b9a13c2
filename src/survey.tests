// Each manhole's code is a letter, and each pipe is named by its ends, so AB runs from A to B.
fn survey_of(manholes: [(Str, Area)], pipes: [Str]) -> Survey {
  Survey {
    manholes: manholes.map(((code, area_m2)) => Node { code, area_m2 }),
    pipes: pipes.map(code => Edge { code, upstream: code[..1], downstream: code[1..] }),
  }
}

test "totals go by the codes, whatever order the manholes are in" {
  recorded = survey_of([("C", 100), ("A", 1), ("B", 10)], ["BC", "AB"])
  shown = recorded.catchments(["B", "C", "A"]) else panic("the survey is sound")
  expect shown.map(catchment => catchment.accumulated_area_m2) == [11, 111, 1]
}

test "there are no totals if a code is repeated, or names no manhole" {
  expect survey_of([("A", 1), ("A", 10)], []).catchments(["A"]) is none
  expect survey_of([("A", 1)], ["AB"]).catchments(["A"]) is none
  expect survey_of([("A", 1)], []).catchments(["B"]) is none
  expect survey_of([], []).catchments([]) is not none
}

test "every total at once goes by the codes too, and a manhole on a loop has none" {
  recorded = survey_of([("C", 100), ("D", 1000), ("A", 1), ("B", 10)], ["BC", "AB", "CB", "CD"])
  totals = recorded.totals() else panic("the survey is sound")
  expect totals.keys() == ["C", "D", "A", "B"] and totals.values() == [none, 1111, 1, none]
  expect survey_of([("A", 1)], ["AB"]).totals() is none
}

// `totals` would search one of the lines again for each manhole below them, and run out of time.
test "one total is quick where two long lines both feed each of 100,000 manholes" {
  line = 50_000
  var ends = List<(Int, Int)>()
  for at in 1..line { ends.append([(at - 1, at), (line + at - 1, line + at)]) }
  for fed in 2 * line..4 * line { ends.append([(line - 1, fed), (2 * line - 1, fed)]) }
  recorded = Survey {
    manholes: List.filled_by(4 * line, at => Node { code: "{at}", area_m2: 1 }),
    pipes: ends.map(((from, to)) => Edge {
      code: "{from}-{to}",
      upstream: "{from}",
      downstream: "{to}",
    }),
  }

  shown = recorded.catchments(["{3 * line}"]) else panic("the survey is sound")
  expect shown[0].accumulated_area_m2 == 2 * line + 1
}

test "loops that share a manhole are one, and a pipe between two loops is in neither" {
  manholes: [(Str, Area)] = [("A", 1), ("B", 1), ("C", 1), ("D", 1), ("E", 1), ("F", 1)]
  recorded = survey_of(manholes, ["FA", "AF", "FC", "CF", "CD", "DB", "BD", "BE"])
  expect recorded.loops() is some(loops)
    and loops == [
      Loop { manholes: ["A", "C", "F"], pipes: ["FA", "AF", "FC", "CF"] },
      Loop { manholes: ["B", "D"], pipes: ["DB", "BD"] },
    ]
}
