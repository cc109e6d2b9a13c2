// Runs the real server beside an empty database, on a simulated network and clock.
import json
import keys { FakeKeys }
import random
import sql
import server/db { Schema }
import server/scenarios { TestClient }
import server/test_db
import ./manholes { record_manhole }
import ./repair_sheet { sheet_for }
import ./search { codes_in }
import ./sign_in { signed_in }

pub fn with_server(scene: fn()) {
  settings: [Str] = [
    "SUPERVISOR_EMAIL=sue@example.com",
    "SUPERVISOR_PASSWORD=sue's password",
    "SMTP={scenarios.mail_relay_address("smtp")}",
    "MAIL_FROM=survey@example.com",
  ]

  with Keys, KeyChecks = database_key() {
    test_db.run(main, database.Migrations.steps, settings: settings, scene)
  }
}

// The test database accepts any client, so its password is empty.
pub fn database_key() -> FakeKeys { FakeKeys.with_keys([("DATABASE_URL", "".bytes)]) }

// Goes round the routes, as to leave a row the way that an older build would have.
pub fn change_rows(statement: sql.Statement) {
  with Keys, KeyChecks = database_key(), db.Pool = db.new_pool(), db.Db = test_db.of_scene() {
    _ = db.must_change(statement)
  }
}

// ## The whole service against a plain model
// The proofs stop at the database and at the reply's bytes, and this covers those. The model is
// written from SPEC.md and NOTES.md, and shares no code with the service.

const manhole_count = 5

data ModelPipe { from: Int, to: Int, length: Int }

data Model {
  inverts: List<Int> = List.filled(manhole_count, 0),
  areas: List<Int> = List.filled(manhole_count, 0),
  pipes: List<ModelPipe?> = List.filled(7, none),  // P0 to P6, if they're recorded
  minimum: Int = 5,
}

fn Model.recorded(self) -> List<(Int, ModelPipe)> {
  var found = List<(Int, ModelPipe)>()
  for number, slot in @pipes {
    if slot is some(pipe) { found.push((number, pipe)) }
  }

  found
}

fn Model.fall(self, pipe: ModelPipe) -> Int { @inverts[pipe.from] - @inverts[pipe.to] }

// In ten-thousandths of a part per thousand.
fn Model.slope(self, pipe: ModelPipe) -> Int { @fall(pipe) * 10_000_000 / pipe.length }

fn Model.slope_text(self, pipe: ModelPipe) -> Text {
  (sign, size) = (if @fall(pipe) < 0 { "-" } else { "" }, @slope(pipe).abs())
  "{sign}{size / 10_000}.{(size % 10_000).zero_pad(4)}"
}

fn Model.flag(self, pipe: ModelPipe) -> Str {
  if @fall(pipe) < 0 { return "reverse" }
  if @fall(pipe) * 1000 < @minimum * pipe.length { "flat" } else { "ok" }
}

fn Model.shortfall(self, pipe: ModelPipe) -> Int {
  var extra = 0
  while (@fall(pipe) + extra) * 1000 < @minimum * pipe.length { extra += 1 }
  extra
}

// Whether one or more pipes lead from one manhole to another.
fn Model.leads(self, from: Int, to: Int, steps: Int = manhole_count) -> Bool {
  steps > 0 and @recorded().any(((_, pipe)) => {
    pipe.from == from and (pipe.to == to or @leads(pipe.to, to, steps - 1))
  })
}

fn Model.check_grades(self, client: TestClient) {
  listed = client.get("/pipes")
  expect listed.int_at("items.size") == @recorded().size
  for i, (_, pipe) in @recorded() {
    expect listed.json_at("items.{i}.slope_permille") == @slope_text(pipe)
    expect listed.text_at("items.{i}.flag") == @flag(pipe)
    expect listed.json_at("items.{i}.minimum_permille") == "{@minimum}.0000"
    expect listed.int_at("items.{i}.shortfall_mm") == @shortfall(pipe)
  }

  flagged =
    @recorded().filter(((_, pipe)) => @flag(pipe) != "ok").sorted_by(((_, pipe)) => @slope(pipe))
  found = client.get("/pipes?sort=slope_permille&filter={"flag != 'ok'".percent_encode()}")
  expect codes_in(found) == flagged.map(((number, _)) => "P{number}").join(" ")
  expect sheet_for(client)[1..] == flagged.map(((number, pipe)) => {
    ends = "M{pipe.from}|{@inverts[pipe.from]}|M{pipe.to}|{@inverts[pipe.to]}"
    needs = "{@minimum}.0000|{@shortfall(pipe)}"
    "P{number}|{@flag(pipe)}|{@slope_text(pipe)}||||{pipe.length}|{ends}|{needs}"
  })
}

fn Model.check_drainage(self, client: TestClient) {
  (all, catchments) = (List.filled_by(manhole_count, at => at), client.get("/catchments"))
  var loops = List<Text>()
  for at in all {
    total = all.sum(other => if other == at or @leads(other, at) { @areas[other] } else { 0 })
    shown = if @leads(at, at) { Text("null") } else { "{total}" }
    expect catchments.json_at("items.{at}.accumulated_area_m2") == shown

    ring = all.filter(other => @leads(at, other) and @leads(other, at))
    if ring.first() == at {
      inside = @recorded().filter(((_, pipe)) => ring.has(pipe.from) and ring.has(pipe.to))
      listed = json.object().put("manholes", ring.map(number => "M{number}"))
      loops.push(listed.put("pipes", inside.map(((number, _)) => "P{number}")).finish())
    }
  }

  expect client.get("/loops").json_at("items") == "[{loops.join(",")}]"
}

// Makes a random change to both the service and the model. The few values make ties, level pipes
// and pipes at exactly the minimum common.
fn Model.change(edit self, client: TestClient, edit rng: random.Rng) {
  (at, number) = (rng.below(manhole_count), rng.below(@pipes.size))
  match rng.below(12) {
    0..=2 => {
      (@inverts[at], @areas[at]) = (rng.below(6) * 125 - 250, rng.below(1_000_000_001))
      body = json.object().put("invert_mm", @inverts[at]).put("area_m2", @areas[at])
      expect client.patch("/manholes/M{at}", body.finish()).status() == 200
    }
    3 => {
      @minimum = [0, 2, 5, 10][rng.below(4)]
      expect client.put("/minimum-grade", "\{\"permille\":{@minimum}}").status() == 200
    }
    4 => {
      status = client.delete("/pipes/P{number}").status()
      expect status == if @pipes[number].take() is none { 404 } else { 204 }
    }
    else => {
      pipe = ModelPipe {
        from: at,
        to: rng.below(manhole_count),
        length: [25_000, 30_000, 50_000][rng.below(3)],
      }

      ends = json.object().put("upstream", "M{pipe.from}").put("downstream", "M{pipe.to}")
      body = ends.put("code", "P{number}").put("length_mm", pipe.length).finish()
      (reply, success) = if @pipes[number] is none {
        (client.post("/pipes", body), 201)
      } else {
        (client.patch("/pipes/P{number}", body), 200)
      }

      expect reply.status() == if pipe.from == pipe.to { 400 } else { success }
      if pipe.from != pipe.to { @pipes[number] = pipe }
    }
  }
}

test "slopes, flags, totals, loops and the spreadsheet follow every change" (seed: u32)
    with scenarios {
  set_time_limit(5m)
  with_server(() => {
    sue = signed_in("sue")
    for at in reverse 0..manhole_count { record_manhole(sue, "M{at}", 0) }
    var model = Model {}, rng = random.new(seed)
    for _ in 0..8 {
      for _ in 0..4 { model.change(sue, edit rng) }
      model.check_grades(sue)
      model.check_drainage(sue)
    }
  })
}
