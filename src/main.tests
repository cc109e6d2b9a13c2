// Runs the real server beside an empty database, on a simulated network and clock.
import json
import keys { FakeKeys }
import random
import sql
import tasks
import server/db
import server/scenarios { Reply, TestClient, set_peer, wait }
import server/test_db
import ./helpers {
  between, codes_in, find, minimums_in, post_manhole, post_search, put_minimums, ranked_for,
  record_manhole, record_pipe, sheet_for, signed_in, verdict_in,
}
import ./pipes { Pipe }

pub fn with_server(scene: fn()) { with_server_on(database.Migrations.steps, scene) }

// The builds whose databases the tests upgrade, and how many of the migrations each had.
pub table OlderBuild          | migrations: Size {
  before_minimums_by_diameter | 12  // Its last was keep_one_head.
  before_plain_marks          | 14  // Its last was add_own_inverts.
}

// Starts on an older build's database, which has these rows.
pub fn with_upgraded_server(build: OlderBuild, rows: Sql, scene: fn()) {
  with_server_on(database.Migrations.steps[..build.migrations], inserts: [rows], scene)
}

// Starts on a database that has had these steps. The server runs any that are left.
fn with_server_on(steps: [db.Step], inserts: [Sql] = [], scene: fn()) {
  settings: [Str] = [
    "SUPERVISOR_EMAIL=sue@example.com",
    "SUPERVISOR_PASSWORD=sue's password",
    "SMTP={scenarios.mail_relay_address("smtp")}",
    "MAIL_FROM=survey@example.com",
  ]

  with Keys, KeyChecks = database_key() {
    test_db.run(main, steps, settings: settings, inserts: inserts, scene)
  }
}

// The test database accepts any client, so its password is empty.
pub fn database_key() -> FakeKeys { FakeKeys.with_keys([("DATABASE_URL", "".bytes)]) }

// Goes round the routes, as to leave a row the way that an older build would have.
pub fn change_rows(statement: sql.Statement) {
  with Keys, KeyChecks = database_key(), db.Pool = db.new_pool(), db.Db = test_db.of_scene() {
    _ = db.must_change(statement)
  }
}

// Returns what `request` gets if `change` is made while it's under way. A slow database draws the
// request out, so that by trying each delay a test can put the change between any of its steps.
pub fn interrupted<T>(half_seconds: Int, request: fn() -> T, change: fn()) -> T {
  set_peer("sql", :slow(1s))
  (reply, _) = tasks.all(
    () => request(),
    () => {
      wait(250ms + 500ms * half_seconds)
      set_peer("sql", :ok)
      change()
    },
  )

  reply
}

// ## Judging pipes, from end to end

fn judge_by_diameter(sue: TestClient) {
  record_pipe(sue, Pipe {
    ..between("P-1", "A", "B"),
    length_mm: 100_000,
    diameter_mm: 300,
    street: "Oak Street",
  })

  first = sue.get("/pipes/P-1")
  expect verdict_in(first) == "flat 3.0000 5.0000 200"
  expect first.contains(`"own_upstream_invert_mm":null,"own_downstream_invert_mm":null`)
  expect sue.get("/minimum-grade").json_at("by_diameter") == "[]"

  expect minimums_in(put_minimums(sue, 5, [(300, 2.2), (150, 6), (200, 4)]))
    == "5 150:6 200:4 300:2.2"
  expect verdict_in(sue.get("/pipes/P-1")) == "ok 3.0000 2.2000 0"
  for (diameter, verdict) in [
    ("299", "flat 3.0000 4.0000 100"),
    ("150", "flat 3.0000 6.0000 300"),
    ("149", "flat 3.0000 5.0000 200"),
    ("null", "flat 3.0000 5.0000 200"),
    ("300", "ok 3.0000 2.2000 0"),
  ] {
    expect verdict_in(sue.patch("/pipes/P-1", "\{\"diameter_mm\":{diameter}}")) == verdict
  }

  expect minimums_in(sue.put("/minimum-grade", `{"permille":4.5}`)) == "4.5 150:6 200:4 300:2.2"
  expect put_minimums(sue, 1, [(200, 4), (200, 3)]).status() == 400
  expect put_minimums(sue, 1, List.filled_by(51, i => (i + 1, 4))).status() == 400
  expect sue.put("/minimum-grade", `{"permille":1,"by_diameter":null}`).status() == 400
  expect minimums_in(sue.get("/minimum-grade")) == "4.5 150:6 200:4 300:2.2"
}

fn drop_into_c(sue: TestClient, invert: Str) -> Reply {
  sue.patch("/pipes/P-2", "\{\"own_downstream_invert_mm\":{invert}}")
}

fn judge_by_own_invert(sue: TestClient) {
  record_pipe(sue, Pipe {
    ..between("P-2", "B", "C"),
    length_mm: 50_001,
    diameter_mm: 150,
    street: "Elm Road",
  })

  first = sue.get("/pipes/P-2")
  expect verdict_in(first) == "ok 19.9996 6.0000 0"
  expect verdict_in(drop_into_c(sue, "9699")) == "ok 6.0198 6.0000 0"
  expect verdict_in(drop_into_c(sue, "9700")) == "flat 5.9998 6.0000 1"
  expect drop_into_c(sue, "null").body == first.body
  expect ["9000", "12000", "8999", "12001"].map(invert => drop_into_c(sue, invert).status())
    == [200, 200, 400, 400]
  kept = drop_into_c(sue, "10020")
  expect verdict_in(kept) == "reverse -0.3999 6.0000 321"
    and kept.int_at("downstream_invert_mm") == 10_020
  expect sue.get("/manholes/C").int_at("invert_mm") == 9000
  expect sue.get("/catchments/C").int_at("accumulated_area_m2") == 300

  for change in [`{"invert_mm":10021}`, `{"rim_mm":10019}`] {
    refusal = sue.patch("/manholes/C", change)
    expect refusal.status() == 409 and refusal.text_at("error").contains("P-2")
  }

  expect sue.patch("/manholes/C", `{"invert_mm":10020}`).status() == 200
  expect sue.get("/pipes/P-2").body == kept.body
  expect sue.patch("/manholes/B", `{"invert_mm":10030}`).status() == 200
  expect verdict_in(sue.get("/pipes/P-2")) == "flat 0.1999 6.0000 291"
  expect verdict_in(sue.get("/pipes/P-1")) == "ok 2.7000 2.2000 0"
}

fn search_and_download(sue: TestClient) {
  record_pipe(sue, Pipe {
    ..between("P-3", "A", "B"),
    length_mm: 100_000,
    street: "Oak Street",
    own_upstream_invert_mm: 10_400,
  })

  expect verdict_in(sue.get("/pipes/P-3")) == "flat 3.7000 4.5000 80"
  expect codes_in(find(sue, "shortfall_mm > 0", "&sort=shortfall_mm")) == "P-3 P-2"
  saved = post_search(sue, "Short", "shortfall_mm > 0", "shortfall_mm").int_at("id")
  expect codes_in(sue.get("/searches/{saved}/pipes")) == "P-3 P-2"
  expect codes_in(find(sue, "slope_permille < minimum_permille")) == "P-2 P-3"
  expect codes_in(find(sue, "own_downstream_invert_mm = null")) == "P-1 P-3"

  p2 = "P-2|flat|0.1999|Elm Road||150|50001|B|10030|C|10020|6.0000|291"
  p3 = "P-3|flat|3.7000|Oak Street|||100000|A|10400|B|10030|4.5000|80"
  expect sheet_for(sue)[1..] == [p2, p3]
  expect sheet_for(sue, `street = "oak street"`)[1..] == [p3]
  expect sheet_for(sue, `flag = "ok"`) == sheet_for(sue)[..1]
  expect sue.get("/flagged.csv?filter={`flag = "reversed"`.percent_encode()}").status() == 400
}

fn move_ends(sue: TestClient) {
  expect sue.patch("/pipes/P-2", `{"downstream":"C"}`).int_at("own_downstream_invert_mm") == 10_020
  for change in [`{"upstream":"C"}`, `{"upstream":"C","own_upstream_invert_mm":10019}`] {
    expect sue.patch("/pipes/P-3", change).status() == 400
  }

  moved = sue.patch("/pipes/P-3", `{"upstream":"C","own_upstream_invert_mm":null}`)
  expect verdict_in(moved) == "reverse -0.1000 4.5000 460"
}

test "three pipes are judged by their own sizes and their own ends" with scenarios {
  with_server(() => {
    sue = signed_in("sue")
    for (code, rim, invert) in [("A", 13_000, 10_300), ("B", 12_500, 10_000), ("C", 12_000, 9000)] {
      expect post_manhole(sue, code, rim, invert, 100).status() == 201
    }

    judge_by_diameter(sue)
    judge_by_own_invert(sue)
    search_and_download(sue)
    move_ends(sue)
  })
}

const old_survey: Sql = """
  update minimum_grade set permille = 3;
  insert into manhole values ('A', 2000, 1300, 0), ('B', 2000, 1000, 0);
  insert into pipe (code, upstream, downstream, length_mm, diameter_mm) values
    ('P-1', 'A', 'B', 100000, 300), ('P-2', 'A', 'B', 100001, null), ('P-3', 'B', 'A', 50000, 150)
  """

test "a survey from before own inverts and minimums by diameter keeps its slopes and flags"
    with scenarios {
  with_upgraded_server(:before_minimums_by_diameter, old_survey, () => {
    sue = signed_in("sue")
    expect minimums_in(sue.get("/minimum-grade")) == "3"
    expect ["P-1", "P-2", "P-3"].map(code => verdict_in(sue.get("/pipes/{code}")))
      == ["ok 3.0000 3.0000 0", "flat 2.9999 3.0000 1", "reverse -6.0000 3.0000 450"]
    expect sue.patch("/manholes/B", `{"invert_mm":1300}`).status() == 200
    expect verdict_in(sue.get("/pipes/P-3")) == "flat 0.0000 3.0000 150"
  })
}

// ## The whole service against a plain model
// The proofs stop at the database and at the reply's bytes, and this covers those. The model is
// written from SPEC.md and NOTES.md, and shares no code with the service.

const manhole_count = 5

data ModelPipe {
  from: Int,
  to: Int,
  length: Int,
  diameter: Int? = none,
  own_from: Int? = none,
  own_to: Int? = none,
}

data Model {
  inverts: List<Int> = List.filled(manhole_count, 0),
  rims: List<Int> = List.filled(manhole_count, 10_000_000),
  areas: List<Int> = List.filled(manhole_count, 0),
  pipes: List<ModelPipe?> = List.filled(7, none),  // P0 to P6, if they're recorded
  town_minimum: Int = 5,
  by_diameter: List<(Int, Int)> = [],  // as it was sent
}

fn Model.recorded(self) -> List<(Int, ModelPipe)> {
  var found = List<(Int, ModelPipe)>()
  for number, slot in @pipes {
    if slot is some(pipe) { found.push((number, pipe)) }
  }

  found
}

fn Model.top(self, pipe: ModelPipe) -> Int { pipe.own_from else @inverts[pipe.from] }
fn Model.bottom(self, pipe: ModelPipe) -> Int { pipe.own_to else @inverts[pipe.to] }
fn Model.fall(self, pipe: ModelPipe) -> Int { @top(pipe) - @bottom(pipe) }

fn Model.fits(self, pipe: ModelPipe) -> Bool {
  [(pipe.from, @top(pipe)), (pipe.to, @bottom(pipe))].all(((at, invert)) => {
    @inverts[at] <= invert <= @rims[at]
  })
}

fn Model.minimum(self, pipe: ModelPipe) -> Int {
  diameter = pipe.diameter else return @town_minimum
  reached = @by_diameter.filter(row => row.0 <= diameter)
  reached.max_by(row => row.0).map(row => row.1) else @town_minimum
}

// In ten-thousandths of a part per thousand.
fn Model.slope(self, pipe: ModelPipe) -> Int { @fall(pipe) * 10_000_000 / pipe.length }

fn Model.slope_text(self, pipe: ModelPipe) -> Text {
  (sign, size) = (if @fall(pipe) < 0 { "-" } else { "" }, @slope(pipe).abs())
  "{sign}{size / 10_000}.{(size % 10_000).zero_pad(4)}"
}

fn Model.flag(self, pipe: ModelPipe) -> Str {
  if @fall(pipe) < 0 { return "reverse" }
  if @fall(pipe) * 1000 < @minimum(pipe) * pipe.length { "flat" } else { "ok" }
}

fn Model.shortfall(self, pipe: ModelPipe) -> Int {
  var extra = 0
  while (@fall(pipe) + extra) * 1000 < @minimum(pipe) * pipe.length { extra += 1 }
  extra
}

// Whether one or more pipes lead from one manhole to another.
fn Model.leads(self, from: Int, to: Int, steps: Int = manhole_count) -> Bool {
  steps > 0 and @recorded().any(((_, pipe)) => {
    pipe.from == from and (pipe.to == to or @leads(pipe.to, to, steps - 1))
  })
}

fn Model.total(self, at: Int) -> Int? {
  if @leads(at, at) { return none }
  all = List.filled_by(manhole_count, other => other)
  all.sum(other => if other == at or @leads(other, at) { @areas[other] } else { 0 })
}

fn text_of(number: Int?, missing: Str = "null") -> Text {
  number.map(n => Text("{n}")) else missing
}

fn Model.check_grades(self, client: TestClient) {
  listed = client.get("/pipes")
  expect listed.int_at("items.size") == @recorded().size
  for i, (number, pipe) in @recorded() {
    expect listed.json_at("items.{i}.slope_permille") == @slope_text(pipe)
    expect listed.text_at("items.{i}.flag") == @flag(pipe)
    expect listed.json_at("items.{i}.minimum_permille") == "{@minimum(pipe)}.0000"
    expect listed.int_at("items.{i}.shortfall_mm") == @shortfall(pipe)
    expect listed.json_at("items.{i}.own_upstream_invert_mm") == text_of(pipe.own_from)
    expect listed.json_at("items.{i}.own_downstream_invert_mm") == text_of(pipe.own_to)
    expect client.get("/pipes/P{number}").body == listed.json_at("items.{i}")
  }

  flagged =
    @recorded().filter(((_, pipe)) => @flag(pipe) != "ok").sorted_by(((_, pipe)) => @slope(pipe))
  found = client.get("/pipes?sort=slope_permille&filter={"flag != 'ok'".percent_encode()}")
  expect codes_in(found) == codes_of(flagged)
  expect sheet_for(client)[1..] == @sheet_of(flagged)

  by_need = @recorded().sorted_by(((_, pipe)) => (@minimum(pipe), -@shortfall(pipe)))
  expect codes_in(client.get("/pipes?sort=minimum_permille,-shortfall_mm,code"))
    == codes_of(by_need)
  expect sheet_for(client, "shortfall_mm < 250 or own_upstream_invert_mm != null")[1..]
    == @sheet_of(flagged.filter(((_, pipe)) => @shortfall(pipe) < 250 or pipe.own_from is not none))
}

fn codes_of(listed: [(Int, ModelPipe)]) -> Text {
  listed.map(((number, _)) => "P{number}").join(" ")
}

fn Model.sheet_of(self, listed: [(Int, ModelPipe)]) -> List<Text> {
  listed.map(((number, pipe)) => {
    size = "{text_of(pipe.diameter, "")}|{pipe.length}"
    ends = "M{pipe.from}|{@top(pipe)}|M{pipe.to}|{@bottom(pipe)}"
    needs = "{@minimum(pipe)}.0000|{@shortfall(pipe)}"
    "P{number}|{@flag(pipe)}|{@slope_text(pipe)}|||{size}|{ends}|{needs}"
  })
}

fn Model.ranked_sheet_of(self, listed: [(Int, ModelPipe)]) -> List<Text> {
  ranked = listed.sorted_by(((number, pipe)) => {
    total = @total(pipe.from)
    (total is not none, -(total else 0), @slope(pipe), number)
  })

  rows = @sheet_of(ranked)
  List.filled_by(rows.size, i => "{rows[i]}|{text_of(@total(ranked[i].1.from), "")}")
}

fn Model.check_ranking(self, client: TestClient) {
  flagged = @recorded().filter(((_, pipe)) => @flag(pipe) != "ok")
  expect ranked_for(client)[1..] == @ranked_sheet_of(flagged)
  expect ranked_for(client, "length_mm > 25000")[1..]
    == @ranked_sheet_of(flagged.filter(((_, pipe)) => pipe.length > 25_000))
}

fn Model.check_drainage(self, client: TestClient) {
  (all, catchments) = (List.filled_by(manhole_count, at => at), client.get("/catchments"))
  var loops = List<Text>()
  for at in all {
    expect catchments.json_at("items.{at}.accumulated_area_m2") == text_of(@total(at))

    ring = all.filter(other => @leads(at, other) and @leads(other, at))
    if ring.first() == at {
      inside = @recorded().filter(((_, pipe)) => ring.has(pipe.from) and ring.has(pipe.to))
      listed = json.object().put("manholes", ring.map(number => "M{number}"))
      loops.push(listed.put("pipes", inside.map(((number, _)) => "P{number}")).finish())
    }
  }

  expect client.get("/loops").json_at("items") == "[{loops.join(",")}]"
}

// ## Random changes
// Each is made to both the service and the model. The few values make ties, level pipes, pipes at
// exactly their minimum and own inverts at a floor or a rim common.

fn any_level(edit rng: random.Rng) -> Int { rng.below(6) * 125 - 250 }
fn any_minimum(edit rng: random.Rng) -> Int { [0, 2, 5, 10][rng.below(4)] }

fn Model.correct_manhole(edit self, client: TestClient, edit rng: random.Rng) {
  at = rng.below(manhole_count)
  var next = copy self
  (next.inverts[at], next.areas[at]) = (any_level(edit rng), rng.below(1_000_000_001))
  next.rims[at] = any_level(edit rng) + 375
  body = json.object().put("invert_mm", next.inverts[at]).put("rim_mm", next.rims[at])
  reply = client.patch("/manholes/M{at}", body.put("area_m2", next.areas[at]).finish())

  outside = @recorded().filter(((_, pipe)) => not next.fits(pipe))
  if next.inverts[at] > next.rims[at] {
    expect reply.status() == 400
  } else if not outside.is_empty() {
    expect reply.status() == 409
    expect outside.any(((number, _)) => reply.text_at("error").contains("P{number}"))
  } else {
    expect reply.status() == 200
    self = next
  }
}

fn Model.set_minimums(edit self, client: TestClient, edit rng: random.Rng) {
  @town_minimum = any_minimum(edit rng)
  var body = "\"permille\":{@town_minimum}"
  if rng.below(4) > 0 {
    var diameters: List<Int> = [90, 150, 200, 1000]
    rng.shuffle(edit diameters)
    @by_diameter.clear()
    for from in diameters[..rng.below(5)] { @by_diameter.push((from, any_minimum(edit rng))) }
    rows = @by_diameter.map(row => "\{\"from_diameter_mm\":{row.0},\"permille\":{row.1}}")
    body.add(",\"by_diameter\":[{rows.join(",")}]")
  }

  expect client.put("/minimum-grade", "\{{body}}").status() == 200
}

// None leaves the field out, and `some(none)` sends a null.
fn any_own_invert(edit rng: random.Rng) -> Int?? {
  match rng.below(5) {
    0 | 1 => none
    2 => some(none)
    else => some(some(any_level(edit rng) + 250))
  }
}

fn Model.send_pipe(edit self, client: TestClient, number: Int, edit rng: random.Rng) {
  before = copy @pipes[number]
  (sent_from, sent_to) = (any_own_invert(edit rng), any_own_invert(edit rng))
  var pipe = ModelPipe {
    from: rng.below(manhole_count),
    to: rng.below(manhole_count),
    length: [25_000, 30_000, 50_000][rng.below(3)],
    diameter: [89, 150, 199, 200, 1200].get(rng.below(6)),
  }

  var leaves_invert_behind = false
  if before is some(was) {
    if rng.below(3) == 0 { pipe.from = was.from }
    if rng.below(3) == 0 { pipe.to = was.to }
    (pipe.own_from, pipe.own_to) = (was.own_from, was.own_to)
    leaves_invert_behind = (pipe.from != was.from
        and was.own_from is not none
        and sent_from is none)
      or (pipe.to != was.to and was.own_to is not none and sent_to is none)
  }

  var body = "\"code\":\"P{number}\",\"upstream\":\"M{pipe.from}\",\"downstream\":\"M{pipe.to}\""
  body.add(",\"length_mm\":{pipe.length},\"diameter_mm\":{text_of(pipe.diameter)}")
  if sent_from is some(own) {
    pipe.own_from = own
    body.add(",\"own_upstream_invert_mm\":{text_of(own)}")
  }

  if sent_to is some(own) {
    pipe.own_to = own
    body.add(",\"own_downstream_invert_mm\":{text_of(own)}")
  }

  (reply, success) = if before is none {
    (client.post("/pipes", "\{{body}}"), 201)
  } else {
    (client.patch("/pipes/P{number}", "\{{body}}"), 200)
  }

  is_sound = pipe.from != pipe.to and @fits(pipe) and not leaves_invert_behind
  expect reply.status() == if is_sound { success } else { 400 }
  if is_sound { @pipes[number] = pipe }
}

fn Model.change(edit self, client: TestClient, edit rng: random.Rng) {
  number = rng.below(@pipes.size)
  match rng.below(12) {
    0..=2 => @correct_manhole(client, edit rng)
    3 => @set_minimums(client, edit rng)
    4 => {
      status = client.delete("/pipes/P{number}").status()
      expect status == if @pipes[number].take() is none { 404 } else { 204 }
    }
    else => @send_pipe(client, number, edit rng)
  }
}

test "slopes, flags, totals, loops and the spreadsheet follow every change" (seed: u32)
    with scenarios {
  set_time_limit(5m)
  with_server(() => {
    sue = signed_in("sue")
    for at in reverse 0..manhole_count { record_manhole(sue, "M{at}", 0) }
    var model = Model {}, rng = random.new(seed)
    for _ in 0..8 {
      for _ in 0..7 { model.change(sue, edit rng) }
      model.check_grades(sue)
      model.check_drainage(sue)
      model.check_ranking(sue)
    }
  })
}
