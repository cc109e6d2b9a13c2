// The spreadsheet of flagged pipes, for the repair program.
import csv
import server/db
import server/http { Request, Response }
import server/sheets
import server/verbs { Verbs }
import ./access { Analyst }
import ./grade { Minimum }
import ./minimum_grade
import ./pipes { Graded, Measured }

pub fn add_routes(edit router: http.Router<Text>) {
  // The sheet is sorted and written in memory, and a city's can need more than the usual limits.
  router.with(http.Options { cpu: 2s, memory: 1 << 30 }, group => {
    group.read("GET /flagged.csv", download)
  })
}

fn download(_: Analyst, request: Request) -> Response {
  minimum = db.snapshot(tx => minimum_grade.current(edit tx))

  // Reading in batches lets other requests have their turns, and keeps only the flagged pipes.
  var rows = List<Graded>()
  db.each_batch("select * from {pipes.measured()} order by code", (batch: List<Measured>) => {
    rows.append(flagged(batch, minimum))
  })

  rows.sort_by_int(pipe => pipe.slope_permille.units)
  sheets.download("flagged-pipes.csv", request.compute(() => sheet_of(rows)))
}

fn flagged(measured: [Measured], minimum: Minimum) -> List<Graded> {
  claim every pipe in measured {
    if pipe.graded(minimum).flag != :ok { result.has(pipe.graded(minimum)) }
  }

  claim every row in result {
    row.flag != :ok and any pipe in measured { row == pipe.graded(minimum) }
  }

  measured.map(pipe => pipe.graded(minimum)).filter(pipe => pipe.flag != :ok)
}

// A spreadsheet would turn a code such as 007 or 3-4 into a number or a date, unless it's `:words`.
table Column           | format: csv.ColumnFormat {
  code                 | :words
  flag                 | :general
  slope_permille       | :general
  street               | :words
  material             | :words
  diameter_mm          | :general
  length_mm            | :general
  upstream             | :words
  upstream_invert_mm   | :general
  downstream           | :words
  downstream_invert_mm | :general
}

fn Column.cell(self, graded: Graded) -> Text {
  pipe = graded.pipe.value
  match self {
    :code => pipe.code
    :flag => graded.flag.name
    :slope_permille => graded.slope_permille.text()
    :street => pipe.street else ""
    :material => pipe.material else ""
    :diameter_mm => if pipe.diameter_mm is some(diameter) { "{diameter}" } else { "" }
    :length_mm => "{pipe.length_mm}"
    :upstream => pipe.upstream
    :upstream_invert_mm => "{graded.upstream_invert_mm}"
    :downstream => pipe.downstream
    :downstream_invert_mm => "{graded.downstream_invert_mm}"
  }
}

fn sheet_of(rows: [Graded]) -> csv.Writer {
  var sheet = csv.Writer.for_people(',', Column.all.map(column => column.format))
  sheet.write_row(Column.all.map(column => Text(column.name)))
  for row in rows { sheet.write_row(Column.all.map(column => column.cell(row))) }
  sheet
}
