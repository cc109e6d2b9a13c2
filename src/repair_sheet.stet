// The route that downloads the flagged pipes as a spreadsheet, for the repair program.
import csv
import server/db
import server/http { Request, Response }
import server/sheets
import server/verbs { Verbs }
import ./access { Analyst }
import ./flagged_pipes { Flagged }
import ./parameters { Only }
import ./pipes { Graded, Measured }
import ./ranking { Ranked, is_ranking, largest_first }
import ./search
import ./sheet_cells { Column, sheet_of, usual_columns }
import ./stored_survey

pub fn add_routes(edit router: http.Router<Text>) {
  // The sheet is sorted and written in memory, and a city's can need more than the usual limits.
  router.with(http.Options { cpu: 2s, memory: 1 << 30 }, group => {
    group.read("GET /flagged.csv", download)
  })
}

type Rank = area

// A blank filter lists every flagged pipe.
data Wanted is http.Query { filter: Text = "", rank: Rank? }
Wanted is parameters.Names { names = ["filter", "rank"] }

fn download(_: Analyst, _: Only<Wanted>, request: Request, wanted: Wanted) -> Response {
  sheet = match wanted.rank {
    none => usual_sheet(request, wanted.filter)
    some(:area) => ranked_sheet(request, wanted.filter)
  }

  sheets.download("flagged-pipes.csv", sheet)
}

fn usual_sheet(request: Request, filter: Str) -> csv.Writer {
  claim before sheet_of<Graded>(rows: written) {
    last Flagged.worst_first(_) returned listed and identical(listed, written)
  }

  // Reading in batches lets other requests have their turns, and keeps only the flagged pipes.
  var flagged = Flagged()
  db.each_batch(search.all_found(filter), batch => flagged.add(batch))

  rows = flagged.worst_first()
  request.compute(() => sheet_of(rows, usual_columns, (column, row) => column.cell(row)))
}

fn ranked_sheet(request: Request, filter: Str) -> csv.Writer {
  claim before sheet_of<Ranked>(rows: written) {
    any Flagged.worst_first(_) returned listed {
      any stored_survey.load(_) returned recorded { is_ranking(written, listed, recorded) }
    }
  }

  // The pipes and the network have to be of one moment, and batches can't share their snapshot.
  found = search.all_found(filter)
  var flagged = Flagged()
  recorded = db.long_snapshot(edit flagged, (tx, kept) => {
    kept.add(tx.all<Measured>(found))
    stored_survey.load(edit tx)
  })

  rows = flagged.worst_first()
  request.compute(() => {
    ranked = largest_first(rows, recorded) else stored_survey.unsound()
    sheet_of(ranked, Column.all, (column, row) => column.cell(row.graded, row.area_m2))
  })
}
