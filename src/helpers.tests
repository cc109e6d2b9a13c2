// The requests that several files' tests make, and ways to read the replies. main.tests starts the
// server for them. Sue is the head, and Ann is ann@example.com, with "ann's password".
import csv
import json { Json }
import server/scenarios {
  Checkpoint, Reply, TestClient, anonymous, as_user, becomes_true, checkpoint, last_as_reply,
}
import ./access { Role }
import ./fields { Code }
import ./grade { Diameter, Minimum }
import ./pipes { Pipe }

// ## People

pub fn try_login(name: Str, password: Str) -> Reply {
  body = json.object().put("email", "{name}@example.com").put("password", password).finish()
  anonymous().post("/login", body)
}

pub fn signed_in(name: Str) -> TestClient {
  as_user(name).with_login(try_login(name, "{name}'s password"))
}

pub fn mailed_code(name: Str, since: Checkpoint) -> Text {
  to_them: Text = "MAIL {name}@example.com"
  expect becomes_true(20s, () => not since.outgoing_calls(to_them).is_empty())
  mail = last_as_reply(since.outgoing_calls(to_them)).body
  (mail.cut_text("Code: ").1 else panic("the mail has no code")).lines()[0]
}

pub fn choose_password(code: Str, password: Str) -> Reply {
  anonymous().post("/password", json.object().put("code", code).put("password", password).finish())
}

pub fn ask_for_code(name: Str) -> Reply {
  anonymous().post("/password/code", json.object().put("email", "{name}@example.com").finish())
}

pub fn invite_as(client: TestClient, name: Str, role: Role) -> Reply {
  body = json.object().put("email", "{name}@example.com").put("role", role.name)
  client.post("/people", body.finish())
}

// `path` is where their access is changed, and `code` is what they were mailed.
pub data Invitee { path: Text, code: Text }

pub fn invitee_of(supervisor: TestClient, name: Str, role: Role) -> Invitee {
  since = checkpoint()
  reply = invite_as(supervisor, name, role)
  expect reply.status() == 201
  Invitee { path: "/people/{reply.text_at("id")}", code: mailed_code(name, since) }
}

// Invites someone, who chooses a password and signs in.
pub fn joined(name: Str, role: Role) -> TestClient {
  code = invitee_of(signed_in("sue"), name, role).code
  expect choose_password(code, "{name}'s password").status() == 204
  signed_in(name)
}

pub fn id_of(name: Str) -> Text { try_login(name, "{name}'s password").text_at("id") }
pub fn path_of(name: Str) -> Text { "/people/{id_of(name)}" }

// ## Manholes and pipes

pub fn post_manhole(client: TestClient, code: Str, rim: Int, invert: Int, area: Int) -> Reply {
  body = json.object().put("code", code).put("rim_mm", rim).put("invert_mm", invert)
  client.post("/manholes", body.put("area_m2", area).finish())
}

pub fn record_manhole(client: TestClient, code: Str, invert: Int, area: Int = 0) {
  expect post_manhole(client, code, 10_000_000, invert, area).status() == 201
}

// A pipe of 50 metres, with nothing else known about it.
pub fn between(code: Code, upstream: Code, downstream: Code) -> Pipe {
  Pipe {
    code,
    upstream,
    downstream,
    length_mm: 50_000,
    diameter_mm: none,
    material: none,
    street: none,
  }
}

pub fn post_pipe(client: TestClient, pipe: Pipe) -> Reply {
  client.post("/pipes", json.encode(pipe))
}

pub fn record_pipe(client: TestClient, pipe: Pipe) {
  expect post_pipe(client, pipe).status() == 201
}

// A pipe's flag, slope, minimum and shortfall, as in "flat 3.0000 5.0000 200".
pub fn verdict_in(pipe: Reply) -> Text {
  numbers = ["slope_permille", "minimum_permille", "shortfall_mm"].map(field => pipe.json_at(field))
  "{pipe.text_at("flag")} {numbers.join(" ")}"
}

// Four pipes, whose slopes are 10, 2, -1 and 5 per thousand.
pub fn record_town(client: TestClient) {
  for (code, invert) in [("A", 1000), ("B", 500), ("C", 400), ("D", 450), ("E", 200)] {
    record_manhole(client, code, invert)
  }

  record_pipe(client, Pipe {
    ..between("P1", "A", "B"),
    diameter_mm: 200,
    material: "PVC",
    street: "Oak Street",
  })

  record_pipe(client, Pipe {
    ..between("P2", "B", "C"),
    diameter_mm: 300,
    material: "Clay",
    street: "Oak Street",
  })

  record_pipe(client, Pipe {
    ..between("P3", "C", "D"),
    diameter_mm: 450,
    material: "clay",
    street: "Rue de l'Église",
  })

  record_pipe(client, between("P4", "D", "E"))
}

// P1 and P3 are on one street, which was typed in two ways.
pub fn record_oaks(client: TestClient) {
  for code in ["A", "B"] { record_manhole(client, code, 0) }
  for (code, street) in [("P1", "Oak  Street"), ("P2", "Oakland Road"), ("P3", "OAK STREET")] {
    record_pipe(client, Pipe { ..between(code, "A", "B"), street })
  }
}

// ## Minimum grades

data Band is Json { from_diameter_mm: Diameter, permille: Minimum }
data Minimums is Json { permille: Minimum, by_diameter: List<Band> }

pub fn put_minimums(client: TestClient, permille: Minimum, rows: [(Diameter, Minimum)]) -> Reply {
  by_diameter =
    rows.map(((diameter, grade)) => Band { from_diameter_mm: diameter, permille: grade })
  client.put("/minimum-grade", json.encode(Minimums { permille, by_diameter }))
}

// The town's minimum and then each row, as in "5 150:6 200:4".
pub fn minimums_in(reply: Reply) -> Text {
  shown = json.decode<Minimums>(reply.body)
  rows = shown.by_diameter.map(band => {
    " {band.from_diameter_mm}:{band.permille.text().without_trailing_zeros()}"
  })

  shown.permille.text().without_trailing_zeros() + rows.join("")
}

// ## Lists and searches

// One field of each item, as JSON, with spaces between them.
pub fn field_of_each(page: Reply, field: Str) -> Text {
  List.filled_by(page.int_at("items.size"), i => page.json_at("items.{i}.{field}")).join(" ")
}

pub fn codes_in(page: Reply) -> Text { field_of_each(page, "code").replace(`"`, "") }

// Follows a list to its end. The target already has a query, such as `?limit=1`.
pub fn pages_of(client: TestClient, target: Str) -> List<Reply> {
  var pages: List<Reply> = [client.get(target)]
  while pages.last() is some(page) and page.body.contains(`"next":`) {
    pages.push(client.get("{target}&after={page.text_at("next")}"))
  }

  pages
}

pub fn find(client: TestClient, filter: Str, rest: Str = "") -> Reply {
  client.get("/pipes?filter={filter.percent_encode()}{rest}")
}

pub fn post_search(client: TestClient, name: Str, filter: Str, sort: Str = "") -> Reply {
  body = json.object().put("name", name).put("filter", filter).put("sort", sort)
  client.post("/searches", body.finish())
}

pub fn expect_flags_named(refusal: Reply) {
  expect refusal.status() == 400
  for flag in ["ok", "flat", "reverse"] { expect refusal.text_at("error").contains(flag) }
}

// ## The spreadsheet

// Returns each row's cells, joined by bars.
pub fn sheet_for(client: TestClient, filter: Str? = none) -> List<Text> {
  query: Text = if filter is some(text) { "?filter={text.percent_encode()}" } else { "" }
  rows_in(client.get("/flagged.csv{query}"))
}

pub fn ranked_for(client: TestClient, filter: Str = "") -> List<Text> {
  rows_in(client.get("/flagged.csv?rank=area&filter={filter.percent_encode()}"))
}

pub fn rows_in(reply: Reply) -> List<Text> {
  expect reply.status() == 200
  csv.rows(reply.body.trim_prefix("\u{feff}"), ',').map(row => row.join("|"))
}

// Each row's code and area, as in "P-3:700 P-5:100".
pub fn areas_in(sheet: [Text]) -> Text {
  sheet[1..].map(row => "{row.cut('|').0}:{row.cut_last('|').1 else "?"}").join(" ")
}
