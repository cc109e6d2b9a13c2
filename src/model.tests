// The whole service against a plain model. The proofs stop at the database and at the reply's
// bytes, and this covers those. The model is written from SPEC.md, README.md and NOTES.md, and
// shares no code with the service.
import json
import random
import server/scenarios { TestClient }
import ./helpers { codes_in, ranked_for, record_manhole, sheet_for, signed_in }
import ./main { with_server }

const manhole_count = 5

data ModelPipe {
  from: Int,
  to: Int,
  length: Int,
  diameter: Int? = none,
  own_from: Int? = none,
  own_to: Int? = none,
}

data Model {
  inverts: List<Int> = List.filled(manhole_count, 0),
  rims: List<Int> = List.filled(manhole_count, 10_000_000),
  areas: List<Int> = List.filled(manhole_count, 0),
  pipes: List<ModelPipe?> = List.filled(7, none),  // P0 to P6, if they're recorded
  town_minimum: Int = 5,
  by_diameter: List<(Int, Int)> = [],  // as it was sent
}

fn Model.recorded(self) -> List<(Int, ModelPipe)> {
  var found = List<(Int, ModelPipe)>()
  for number, slot in @pipes {
    if slot is some(pipe) { found.push((number, pipe)) }
  }

  found
}

fn Model.top(self, pipe: ModelPipe) -> Int { pipe.own_from else @inverts[pipe.from] }
fn Model.bottom(self, pipe: ModelPipe) -> Int { pipe.own_to else @inverts[pipe.to] }
fn Model.fall(self, pipe: ModelPipe) -> Int { @top(pipe) - @bottom(pipe) }

fn Model.fits(self, pipe: ModelPipe) -> Bool {
  [(pipe.from, @top(pipe)), (pipe.to, @bottom(pipe))].all(((at, invert)) => {
    @inverts[at] <= invert <= @rims[at]
  })
}

fn Model.minimum(self, pipe: ModelPipe) -> Int {
  diameter = pipe.diameter else return @town_minimum
  reached = @by_diameter.filter(row => row.0 <= diameter)
  reached.max_by(row => row.0).map(row => row.1) else @town_minimum
}

// In ten-thousandths of a part per thousand.
fn Model.slope(self, pipe: ModelPipe) -> Int { @fall(pipe) * 10_000_000 / pipe.length }

fn Model.slope_text(self, pipe: ModelPipe) -> Text {
  (sign, size) = (if @fall(pipe) < 0 { "-" } else { "" }, @slope(pipe).abs())
  "{sign}{size / 10_000}.{(size % 10_000).zero_pad(4)}"
}

fn Model.flag(self, pipe: ModelPipe) -> Str {
  if @fall(pipe) < 0 { return "reverse" }
  if @fall(pipe) * 1000 < @minimum(pipe) * pipe.length { "flat" } else { "ok" }
}

fn Model.shortfall(self, pipe: ModelPipe) -> Int {
  var extra = 0
  while (@fall(pipe) + extra) * 1000 < @minimum(pipe) * pipe.length { extra += 1 }
  extra
}

// Whether one or more pipes lead from one manhole to another.
fn Model.leads(self, from: Int, to: Int, steps: Int = manhole_count) -> Bool {
  steps > 0 and @recorded().any(((_, pipe)) => {
    pipe.from == from and (pipe.to == to or @leads(pipe.to, to, steps - 1))
  })
}

fn Model.total(self, at: Int) -> Int? {
  if @leads(at, at) { return none }
  all = List.filled_by(manhole_count, other => other)
  all.sum(other => if other == at or @leads(other, at) { @areas[other] } else { 0 })
}

fn text_of(number: Int?, missing: Str = "null") -> Text {
  number.map(n => Text("{n}")) else missing
}

fn Model.check_grades(self, client: TestClient) {
  listed = client.get("/pipes")
  expect listed.int_at("items.size") == @recorded().size
  for i, (number, pipe) in @recorded() {
    expect listed.json_at("items.{i}.slope_permille") == @slope_text(pipe)
    expect listed.text_at("items.{i}.flag") == @flag(pipe)
    expect listed.json_at("items.{i}.minimum_permille") == "{@minimum(pipe)}.0000"
    expect listed.int_at("items.{i}.shortfall_mm") == @shortfall(pipe)
    expect listed.json_at("items.{i}.own_upstream_invert_mm") == text_of(pipe.own_from)
    expect listed.json_at("items.{i}.own_downstream_invert_mm") == text_of(pipe.own_to)
    expect client.get("/pipes/P{number}").body == listed.json_at("items.{i}")
  }

  flagged =
    @recorded().filter(((_, pipe)) => @flag(pipe) != "ok").sorted_by(((_, pipe)) => @slope(pipe))
  found = client.get("/pipes?sort=slope_permille&filter={"flag != 'ok'".percent_encode()}")
  expect codes_in(found) == codes_of(flagged)
  expect sheet_for(client)[1..] == @sheet_of(flagged)

  by_need = @recorded().sorted_by(((_, pipe)) => (@minimum(pipe), -@shortfall(pipe)))
  expect codes_in(client.get("/pipes?sort=minimum_permille,-shortfall_mm,code"))
    == codes_of(by_need)
  expect sheet_for(client, "shortfall_mm < 250 or own_upstream_invert_mm != null")[1..]
    == @sheet_of(flagged.filter(((_, pipe)) => @shortfall(pipe) < 250 or pipe.own_from is not none))
}

fn codes_of(listed: [(Int, ModelPipe)]) -> Text {
  listed.map(((number, _)) => "P{number}").join(" ")
}

fn Model.sheet_of(self, listed: [(Int, ModelPipe)]) -> List<Text> {
  listed.map(((number, pipe)) => {
    size = "{text_of(pipe.diameter, "")}|{pipe.length}"
    ends = "M{pipe.from}|{@top(pipe)}|M{pipe.to}|{@bottom(pipe)}"
    needs = "{@minimum(pipe)}.0000|{@shortfall(pipe)}"
    "P{number}|{@flag(pipe)}|{@slope_text(pipe)}|||{size}|{ends}|{needs}"
  })
}

fn Model.ranked_sheet_of(self, listed: [(Int, ModelPipe)]) -> List<Text> {
  ranked = listed.sorted_by(((number, pipe)) => {
    total = @total(pipe.from)
    (total is not none, -(total else 0), @slope(pipe), number)
  })

  rows = @sheet_of(ranked)
  List.filled_by(rows.size, i => "{rows[i]}|{text_of(@total(ranked[i].1.from), "")}")
}

fn Model.check_ranking(self, client: TestClient) {
  flagged = @recorded().filter(((_, pipe)) => @flag(pipe) != "ok")
  expect ranked_for(client)[1..] == @ranked_sheet_of(flagged)
  expect ranked_for(client, "length_mm > 25000")[1..]
    == @ranked_sheet_of(flagged.filter(((_, pipe)) => pipe.length > 25_000))
}

fn Model.check_drainage(self, client: TestClient) {
  (all, catchments) = (List.filled_by(manhole_count, at => at), client.get("/catchments"))
  var loops = List<Text>()
  for at in all {
    expect catchments.json_at("items.{at}.accumulated_area_m2") == text_of(@total(at))

    ring = all.filter(other => @leads(at, other) and @leads(other, at))
    if ring.first() == at {
      inside = @recorded().filter(((_, pipe)) => ring.has(pipe.from) and ring.has(pipe.to))
      listed = json.object().put("manholes", ring.map(number => "M{number}"))
      loops.push(listed.put("pipes", inside.map(((number, _)) => "P{number}")).finish())
    }
  }

  expect client.get("/loops").json_at("items") == "[{loops.join(",")}]"
}

// ## Random changes
// Each is made to both the service and the model. The few values make ties, level pipes, pipes at
// exactly their minimum and own inverts at a floor or a rim common.

fn any_level(edit rng: random.Rng) -> Int { rng.below(6) * 125 - 250 }
fn any_minimum(edit rng: random.Rng) -> Int { [0, 2, 5, 10][rng.below(4)] }

fn Model.correct_manhole(edit self, client: TestClient, edit rng: random.Rng) {
  at = rng.below(manhole_count)
  var next = copy self
  (next.inverts[at], next.areas[at]) = (any_level(edit rng), rng.below(1_000_000_001))
  next.rims[at] = any_level(edit rng) + 375
  body = json.object().put("invert_mm", next.inverts[at]).put("rim_mm", next.rims[at])
  reply = client.patch("/manholes/M{at}", body.put("area_m2", next.areas[at]).finish())

  outside = @recorded().filter(((_, pipe)) => not next.fits(pipe))
  if next.inverts[at] > next.rims[at] {
    expect reply.status() == 400
  } else if not outside.is_empty() {
    expect reply.status() == 409
    expect outside.any(((number, _)) => reply.text_at("error").contains("P{number}"))
  } else {
    expect reply.status() == 200
    self = next
  }
}

fn Model.set_minimums(edit self, client: TestClient, edit rng: random.Rng) {
  @town_minimum = any_minimum(edit rng)
  var body = "\"permille\":{@town_minimum}"
  if rng.below(4) > 0 {
    var diameters: List<Int> = [90, 150, 200, 1000]
    rng.shuffle(edit diameters)
    @by_diameter.clear()
    for from in diameters[..rng.below(5)] { @by_diameter.push((from, any_minimum(edit rng))) }
    rows = @by_diameter.map(row => "\{\"from_diameter_mm\":{row.0},\"permille\":{row.1}}")
    body.add(",\"by_diameter\":[{rows.join(",")}]")
  }

  expect client.put("/minimum-grade", "\{{body}}").status() == 200
}

// None leaves the field out, and `some(none)` sends a null.
fn any_own_invert(edit rng: random.Rng) -> Int?? {
  match rng.below(5) {
    0 | 1 => none
    2 => some(none)
    else => some(some(any_level(edit rng) + 250))
  }
}

fn Model.send_pipe(edit self, client: TestClient, number: Int, edit rng: random.Rng) {
  before = copy @pipes[number]
  (sent_from, sent_to) = (any_own_invert(edit rng), any_own_invert(edit rng))
  var pipe = ModelPipe {
    from: rng.below(manhole_count),
    to: rng.below(manhole_count),
    length: [25_000, 30_000, 50_000][rng.below(3)],
    diameter: [89, 150, 199, 200, 1200].get(rng.below(6)),
  }

  var leaves_invert_behind = false
  if before is some(was) {
    if rng.below(3) == 0 { pipe.from = was.from }
    if rng.below(3) == 0 { pipe.to = was.to }
    (pipe.own_from, pipe.own_to) = (was.own_from, was.own_to)
    leaves_invert_behind = (pipe.from != was.from
        and was.own_from is not none
        and sent_from is none)
      or (pipe.to != was.to and was.own_to is not none and sent_to is none)
  }

  var body = "\"code\":\"P{number}\",\"upstream\":\"M{pipe.from}\",\"downstream\":\"M{pipe.to}\""
  body.add(",\"length_mm\":{pipe.length},\"diameter_mm\":{text_of(pipe.diameter)}")
  if sent_from is some(own) {
    pipe.own_from = own
    body.add(",\"own_upstream_invert_mm\":{text_of(own)}")
  }

  if sent_to is some(own) {
    pipe.own_to = own
    body.add(",\"own_downstream_invert_mm\":{text_of(own)}")
  }

  (reply, success) = if before is none {
    (client.post("/pipes", "\{{body}}"), 201)
  } else {
    (client.patch("/pipes/P{number}", "\{{body}}"), 200)
  }

  is_sound = pipe.from != pipe.to and @fits(pipe) and not leaves_invert_behind
  expect reply.status() == if is_sound { success } else { 400 }
  if is_sound { @pipes[number] = pipe }
}

fn Model.change(edit self, client: TestClient, edit rng: random.Rng) {
  number = rng.below(@pipes.size)
  match rng.below(12) {
    0..=2 => @correct_manhole(client, edit rng)
    3 => @set_minimums(client, edit rng)
    4 => {
      status = client.delete("/pipes/P{number}").status()
      expect status == if @pipes[number].take() is none { 404 } else { 204 }
    }
    else => @send_pipe(client, number, edit rng)
  }
}

test "slopes, flags, totals, loops and the spreadsheet follow every change" (seed: u32)
    with scenarios {
  set_time_limit(5m)
  with_server(() => {
    sue = signed_in("sue")
    for at in reverse 0..manhole_count { record_manhole(sue, "M{at}", 0) }
    var model = Model {}, rng = random.new(seed)
    for _ in 0..8 {
      for _ in 0..7 { model.change(sue, edit rng) }
      model.check_grades(sue)
      model.check_drainage(sue)
      model.check_ranking(sue)
    }
  })
}
