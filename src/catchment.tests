import server/scenarios { Reply, TestClient }
import ./helpers {
  areas_in, between, field_of_each, pages_of, ranked_for, record_manhole, record_pipe, signed_in,
}
import ./main { interrupted, with_server }

with scenarios

// Manholes A to E have areas of 1, 10, 100, 1,000 and 10,000, so each digit of a total says how
// often one was counted. A pipe is named by its ends, so AB runs from A to B.
fn with_network(pipes: [Str], scene: fn(TestClient)) {
  with_server(() => {
    sue = signed_in("sue")
    for (code, area) in [("C", 100), ("E", 10_000), ("A", 1), ("D", 1000), ("B", 10)] {
      record_manhole(sue, code, 0, area)
    }

    for code in pipes { record_pipe(sue, between(code, code[..1], code[1..])) }
    scene(sue)
  })
}

fn totals_in(page: Reply) -> Text { field_of_each(page, "accumulated_area_m2") }

test "each area upstream is counted once, though the branches rejoin" {
  with_network(["AB", "AC", "BD", "CD"], sue => {
    expect totals_in(sue.get("/catchments")) == "1 11 101 1111 10000"
    expect sue.get("/catchments/D").body
      == `{"code":"D","area_m2":1000,"accumulated_area_m2":1111,"is_on_loop":false}`
    expect sue.get("/catchments/X").status() == 404
  })
}

test "a total includes manholes that are on another page" {
  with_network(["EA", "AD"], sue => {
    first = sue.get("/catchments?limit=2")
    expect totals_in(first) == "10001 10"
    expect totals_in(sue.get("/catchments?after={first.text_at("next")}")) == "100 11001 10000"
  })
}

test "totals follow a corrected area or pipe, and not the inverts" {
  with_network(["AB", "BC"], sue => {
    _ = sue.patch("/manholes/A", `{"area_m2":2,"invert_mm":-500}`)
    _ = sue.patch("/pipes/BC", `{"downstream":"E"}`)
    expect totals_in(sue.get("/catchments")) == "2 12 100 1000 10012"
  })
}

test "a total is of the network at one moment, while a crew is changing it" {
  with_network(["AB"], sue => {
    for half_seconds in 0..16 {
      reply = interrupted(
        half_seconds,
        () => sue.get("/catchments/B"),
        () => {
          record_manhole(sue, "F", 0, 100_000)
          record_pipe(sue, between("FA", "F", "A"))
        },
      )

      expect reply.int_at("accumulated_area_m2") is 11 | 100_011
      expect sue.delete("/pipes/FA").status() == 204 and sue.delete("/manholes/F").status() == 204
    }
  })
}

test "a manhole on a loop has no total, until the loop is mended" {
  with_network(["AB", "BC", "CB", "CD"], sue => {
    expect totals_in(sue.get("/catchments")) == "1 null null 1111 10000"
    expect sue.get("/catchments/B").json_at("is_on_loop") == "true"
    _ = sue.delete("/pipes/CB")
    expect totals_in(sue.get("/catchments")) == "1 11 111 1111 10000"
  })
}

test "between and below two loops, a total is the same alone, on a page or in a ranking" {
  with_network(["AB", "BA", "BC", "CD", "DE", "ED"], sue => {
    for (code, area) in [("F", 100_000), ("G", 0)] { record_manhole(sue, code, 0, area) }
    for code in ["EF", "CF", "FG"] { record_pipe(sue, between(code, code[..1], code[1..])) }

    alone = ["A", "B", "C", "D", "E", "F", "G"].map(code => sue.get("/catchments/{code}"))
    expect alone.map(reply => reply.json_at("accumulated_area_m2")).join(" ")
      == "null null 111 null null 111111 111111"
    expect pages_of(sue, "/catchments?limit=2").map(page => totals_in(page))
      == ["null null", "111 null", "null 111111", "111111"]
    expect areas_in(ranked_for(sue)) == "AB: BA: BC: DE: ED: EF: FG:111111 CD:111 CF:111"
  })
}

test "an empty survey has no catchments" {
  with_server(() => {
    expect signed_in("sue").get("/catchments").body == `{"items":[]}`
  })
}

test "each loop is reported with its own manholes and pipes" {
  with_network(["AB", "BA", "BC", "CD", "DE", "EC"], sue => {
    first = `{"manholes":["A","B"],"pipes":["AB","BA"]}`
    second = `{"manholes":["C","D","E"],"pipes":["CD","DE","EC"]}`
    expect sue.get("/loops").json_at("items") == "[{first},{second}]"
  })
}

test "branches that rejoin aren't a loop" {
  with_network(["AB", "AC", "BD", "CD"], sue => { expect sue.get("/loops").body == `{"items":[]}` })
}
