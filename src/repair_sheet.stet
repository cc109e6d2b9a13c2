// The spreadsheet of flagged pipes, for the repair program.
import csv
import server/db
import server/http { Request, Response }
import server/sheets
import server/verbs { Verbs }
import ./access { Analyst }
import ./parameters { Only }
import ./pipes { Graded, Measured }
import ./search
import ./stored_survey
import ./survey { Survey }

pub fn add_routes(edit router: http.Router<Text>) {
  // The sheet is sorted and written in memory, and a city's can need more than the usual limits.
  router.with(http.Options { cpu: 2s, memory: 1 << 30 }, group => {
    group.read("GET /flagged.csv", download)
  })
}

type Rank = area

// A blank filter lists every flagged pipe.
data Wanted is http.Query { filter: Text = "", rank: Rank? }
Wanted is parameters.Names { names = ["filter", "rank"] }

fn download(_: Analyst, _: Only<Wanted>, request: Request, wanted: Wanted) -> Response {
  sheet = match wanted.rank {
    none => usual_sheet(request, wanted.filter)
    some(:area) => ranked_sheet(request, wanted.filter)
  }

  sheets.download("flagged-pipes.csv", sheet)
}

fn usual_sheet(request: Request, filter: Str) -> csv.Writer {
  claim before sheet_of(written) {
    last Flagged.worst_first(_) returned listed and identical(listed, written)
  }

  // Reading in batches lets other requests have their turns, and keeps only the flagged pipes.
  var flagged = Flagged {}
  db.each_batch(search.all_found(filter), batch => flagged.add(batch))

  rows = flagged.worst_first()
  request.compute(() => sheet_of(rows))
}

fn ranked_sheet(request: Request, filter: Str) -> csv.Writer {
  claim before ranked_sheet_of(written) {
    any Flagged.worst_first(_) returned listed {
      any stored_survey.load(_) returned recorded { is_ranking(written, listed, recorded) }
    }
  }

  // The pipes and the network have to be of one moment, and batches can't share their snapshot.
  found = search.all_found(filter)
  var flagged = Flagged {}
  recorded = db.long_snapshot(edit flagged, (tx, kept) => {
    kept.add(tx.all<Measured>(found))
    stored_survey.load(edit tx)
  })

  rows = flagged.worst_first()
  request.compute(() => ranked_sheet_of(largest_first(rows, recorded) else stored_survey.unsound()))
}

// ## Which pipes are listed

spec fn flagged_among(read_pipes: [Measured]) -> [Graded] {
  read_pipes.map(pipe => pipe.graded()).filter(pipe => pipe.flag != :ok)
}

// The flagged pipes among those that have been read. Only proofs keep the others.
type Flagged { rows: List<Graded> = [], seen: ProofOnly<List<Measured>> = proof_only([]) }
  claim @rows == flagged_among(@seen)

fn Flagged.add(edit self, batch: [Measured]) {
  claim @seen == old @seen + batch

  @rows.append(batch.map(pipe => pipe.graded()).filter(pipe => pipe.flag != :ok))
  @seen = proof_only(@seen + batch)
}

fn Flagged.worst_first(take self) -> List<Graded> {
  spec seen = old @seen
  claim is_permutation(result, flagged_among(seen))
  claim every pipe in seen {
    if pipe.graded().flag != :ok { result.has(pipe.graded()) }
  }

  claim every row in result {
    row.flag != :ok and any pipe in seen { row == pipe.graded() }
  }

  // No pipe is sent for repair twice.
  claim if seen.all_distinct(pipe => pipe.pipe.code) {
    result.all_distinct(row => row.pipe.value.code)
  }

  // The lowest slope comes first, and pipes that tie stay in the order that they were read.
  claim result.sorted((a, b) => a.slope_permille < b.slope_permille)
  claim keeps_ties(
    result,
    flagged_among(seen),
    (a, b) => a.slope_permille.units < b.slope_permille.units,
  )

  var rows = take @rows
  rows.sort_by_int(pipe => pipe.slope_permille.units)
  rows
}

// ## Ranking them by area

// The area is none if the pipe's upstream manhole is on a loop.
data Ranked { graded: Graded, area_m2: Int? }

// A pipe that has no area goes first, since it may be the one that drains the most.
fn Ranked.place(self) -> Int {
  if @area_m2 is some(area) { -area } else { Int.min_value() }
}

fn largest_first(rows: [Graded], recorded: Survey) -> List<Ranked>? {
  claim (result is not none)
    == (recorded.is_sound() and every row in rows { recorded.has_manhole(row.pipe.value.upstream) })
  claim if result is some(ranked) { is_ranking(ranked, rows, recorded) }

  // No repair is dropped, and none waits behind a pipe that's known to matter less. A loop hides
  // how much a pipe matters, so one that leaves a loop's manhole only waits behind others that do.
  claim if result is some(ranked) {
    ranked.size == rows.size and every below in 0..ranked.size {
      every above in 0..below {
        upper = ranked[above].graded.pipe.value.upstream
        lower = ranked[below].graded.pipe.value.upstream
        recorded.is_on_loop(upper)
          or (not recorded.is_on_loop(lower)
            and recorded.area_through(upper) >= recorded.area_through(lower))
      }
    }
  }

  totals = try recorded.totals()
  var ranked = List<Ranked>()
  for done, graded in rows {
    invariant every row in rows[..done] { recorded.has_manhole(row.pipe.value.upstream) }
    invariant identical(ranked.map(row => row.graded), rows[..done])
    invariant every row in ranked {
      recorded.is_total(row.graded.pipe.value.upstream, row.area_m2)
    }

    ranked.push(Ranked { graded, area_m2: try totals.get(graded.pipe.value.upstream) })
  }

  spec unsorted = ranked
  ranked.sort_by_int(row => row.place())
  proof permutation_map(ranked, unsorted, row => row.graded)
  prove every below in 0..ranked.size {
    every above in 0..below { may_be_above(ranked[above], ranked[below], rows) }
  } by {
    tied_items_kept_order(ranked, unsorted, above, below, (a, b) => a.place() < b.place())
  }

  ranked
}

spec fn is_ranking(ranked: [Ranked], rows: [Graded], recorded: Survey) -> Bool {
  is_permutation(ranked.map(row => row.graded), rows)
    and (every row in ranked {
      recorded.is_total(row.graded.pipe.value.upstream, row.area_m2)
    })
    and every below in 0..ranked.size {
      every above in 0..below { may_be_above(ranked[above], ranked[below], rows) }
    }
}

// Pipes with no area are on top, then the larger area is above, and ties keep the order of `rows`.
spec fn may_be_above(above: Ranked, below: Ranked, rows: [Graded]) -> Bool {
  if above.area_m2 == below.area_m2 { return appears_before(rows, above.graded, below.graded) }
  larger = above.area_m2 else return true
  smaller = below.area_m2 else return false
  larger > smaller
}

// ## How they're written

// A spreadsheet would turn a code such as 007 or 3-4 into a number or a date, unless it's `:words`.
table Column           | format: csv.ColumnFormat {
  code                 | :words
  flag                 | :general
  slope_permille       | :general
  street               | :words
  material             | :words
  diameter_mm          | :general
  length_mm            | :general
  upstream             | :words
  upstream_invert_mm   | :general
  downstream           | :words
  downstream_invert_mm | :general
  minimum_permille     | :general
  shortfall_mm         | :general
}

fn Column.cell(self, graded: Graded) -> Text {
  pipe = graded.pipe.value
  match self {
    :code => pipe.code
    :flag => graded.flag.name
    :slope_permille => graded.slope_permille.text()
    :street => pipe.street else ""
    :material => pipe.material else ""
    :diameter_mm => if pipe.diameter_mm is some(diameter) { "{diameter}" } else { "" }
    :length_mm => "{pipe.length_mm}"
    :upstream => pipe.upstream
    :upstream_invert_mm => "{graded.upstream_invert_mm}"
    :downstream => pipe.downstream
    :downstream_invert_mm => "{graded.downstream_invert_mm}"
    :minimum_permille => graded.minimum_permille.text()
    :shortfall_mm => "{graded.shortfall_mm}"
  }
}

// `:words` leaves a date that has letters, such as SEP-1. `:codes` marks it, but it marks MH-101
// too, so it's kept for the cells that need it.
fn Column.format_of(self, cell: Str) -> csv.ColumnFormat {
  if @format == :words and has_only_date_words(cell) { :codes } else { @format }
}

const between_words = ascii_set_where(c => c is not 'a'..='z' | 'A'..='Z')

const months: List<Text> = [
  "january", "february", "march", "april", "may", "june", "july", "august", "september", "october",
  "november", "december",
]

// Whether it has words, and each could be part of a date or a time in English.
fn has_only_date_words(text: Str) -> Bool {
  var has_words = false
  for typed in text.split_in(between_words) {
    if typed.is_empty() { continue }
    word = typed.lower_ascii()
    is_month = word.size >= 3 and months.any(month => month.starts_with(word))
    is_time = (word == "am" or word == "pm") and text[0].is_digit()
    if not is_month and not is_time { return false }
    has_words = true
  }

  has_words and text.is_ascii()
}

fn sheet_of(rows: [Graded]) -> csv.Writer {
  var sheet = blank_sheet()
  for row in rows { write_pipe(edit sheet, row) }
  sheet
}

fn ranked_sheet_of(rows: [Ranked]) -> csv.Writer {
  var sheet = blank_sheet(last_heading: "accumulated_area_m2")
  for row in rows {
    area: Text = if row.area_m2 is some(total) { "{total}" } else { "" }
    write_pipe(edit sheet, row.graded, last_cell: area)
  }

  sheet
}

fn blank_sheet(last_heading: Str? = none) -> csv.Writer {
  var headings = Column.all.map(column => Text(column.name))
  if last_heading is some(heading) { headings.push(heading) }

  var sheet = csv.Writer.for_people(',')
  sheet.write_row(headings)
  sheet
}

fn write_pipe(edit sheet: csv.Writer, graded: Graded, last_cell: Str? = none) {
  var cells = Column.all.map(column => column.cell(graded))
  var formats = Column.all.map(column => column.format_of(cells[Int(column)]))
  if last_cell is some(cell) {
    cells.push(cell)
    formats.push(:general)
  }

  sheet.write_row_with_nulls(cells, nulls: [], kinds: formats)
}
