// The spreadsheet of flagged pipes, for the repair program.
import csv
import server/db
import server/http { Request, Response }
import server/sheets
import server/verbs { Verbs }
import ./access { Analyst }
import ./flagged_pipes { Flagged }
import ./parameters { Only }
import ./pipes { Graded, Measured }
import ./ranking { Ranked, is_ranking, largest_first }
import ./search
import ./stored_survey

pub fn add_routes(edit router: http.Router<Text>) {
  // The sheet is sorted and written in memory, and a city's can need more than the usual limits.
  router.with(http.Options { cpu: 2s, memory: 1 << 30 }, group => {
    group.read("GET /flagged.csv", download)
  })
}

type Rank = area

// A blank filter lists every flagged pipe.
data Wanted is http.Query { filter: Text = "", rank: Rank? }
Wanted is parameters.Names { names = ["filter", "rank"] }

fn download(_: Analyst, _: Only<Wanted>, request: Request, wanted: Wanted) -> Response {
  sheet = match wanted.rank {
    none => usual_sheet(request, wanted.filter)
    some(:area) => ranked_sheet(request, wanted.filter)
  }

  sheets.download("flagged-pipes.csv", sheet)
}

fn usual_sheet(request: Request, filter: Str) -> csv.Writer {
  claim before sheet_of<Graded>(rows: written) {
    last Flagged.worst_first(_) returned listed and identical(listed, written)
  }

  // Reading in batches lets other requests have their turns, and keeps only the flagged pipes.
  var flagged = Flagged()
  db.each_batch(search.all_found(filter), batch => flagged.add(batch))

  rows = flagged.worst_first()
  request.compute(() => sheet_of(rows, usual_columns, (column, row) => column.cell(row)))
}

fn ranked_sheet(request: Request, filter: Str) -> csv.Writer {
  claim before sheet_of<Ranked>(rows: written) {
    any Flagged.worst_first(_) returned listed {
      any stored_survey.load(_) returned recorded { is_ranking(written, listed, recorded) }
    }
  }

  // The pipes and the network have to be of one moment, and batches can't share their snapshot.
  found = search.all_found(filter)
  var flagged = Flagged()
  recorded = db.long_snapshot(edit flagged, (tx, kept) => {
    kept.add(tx.all<Measured>(found))
    stored_survey.load(edit tx)
  })

  rows = flagged.worst_first()
  request.compute(() => {
    ranked = largest_first(rows, recorded) else stored_survey.unsound()
    sheet_of(ranked, Column.all, (column, row) => column.cell(row.graded, row.area_m2))
  })
}

// ## How they're written

// A spreadsheet would turn a code such as 007 or 3-4 into a number or a date, unless it's `:words`.
table Column           | format: csv.ColumnFormat {
  code                 | :words
  flag                 | :general
  slope_permille       | :general
  street               | :words
  material             | :words
  diameter_mm          | :general
  length_mm            | :general
  upstream             | :words
  upstream_invert_mm   | :general
  downstream           | :words
  downstream_invert_mm | :general
  minimum_permille     | :general
  shortfall_mm         | :general
  accumulated_area_m2  | :general
}

const usual_columns: List<Column> = Column.all.filter(column => column != :accumulated_area_m2)

fn Column.cell(self, graded: Graded, area_m2: Int? = none) -> Text {
  pipe = graded.pipe.value
  match self {
    :code => pipe.code
    :flag => graded.flag.name
    :slope_permille => graded.slope_permille.text()
    :street => pipe.street else ""
    :material => pipe.material else ""
    :diameter_mm => number_or_blank(pipe.diameter_mm)
    :length_mm => "{pipe.length_mm}"
    :upstream => pipe.upstream
    :upstream_invert_mm => "{graded.upstream_invert_mm}"
    :downstream => pipe.downstream
    :downstream_invert_mm => "{graded.downstream_invert_mm}"
    :minimum_permille => graded.minimum_permille.text()
    :shortfall_mm => "{graded.shortfall_mm}"
    :accumulated_area_m2 => number_or_blank(area_m2)
  }
}

fn number_or_blank(number: Int?) -> Text {
  if number is some(known) { "{known}" } else { "" }
}

// `:words` leaves a date that has letters, such as SEP-1. `:codes` marks it, but it marks MH-101
// too, so it's kept for the cells that need it.
fn Column.format_of(self, cell: Str) -> csv.ColumnFormat {
  if @format == :words and has_only_date_words(cell) { :codes } else { @format }
}

const between_words = ascii_set_where(c => c is not 'a'..='z' | 'A'..='Z')

const months: List<Text> = [
  "january", "february", "march", "april", "may", "june", "july", "august", "september", "october",
  "november", "december",
]

// Whether it has words, and each could be part of a date or a time in English.
fn has_only_date_words(text: Str) -> Bool {
  var has_words = false
  for typed in text.split_in(between_words) {
    if typed.is_empty() { continue }
    word = typed.lower_ascii()
    is_month = word.size >= 3 and months.any(month => month.starts_with(word))
    is_time = (word == "am" or word == "pm") and text[0].is_digit()
    if not is_month and not is_time { return false }
    has_words = true
  }

  has_words and text.is_ascii()
}

fn sheet_of<T>(rows: [T], columns: [Column], cell_of: fn(Column, T) -> Text) -> csv.Writer {
  var sheet = csv.Writer.for_people(',')
  sheet.write_row(columns.map(column => Text(column.name)))
  for row in rows {
    cells = columns.map(column => cell_of(column, row))
    formats = List.filled_by(columns.size, at => columns[at].format_of(cells[at]))
    sheet.write_row_with_nulls(cells, nulls: [], kinds: formats)
  }

  sheet
}
