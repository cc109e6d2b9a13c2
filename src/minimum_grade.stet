// The minimum grades, which a supervisor sets: the town's, and others by a pipe's diameter.
import error
import json { Json }
import sql { Row }
import server/db { Tx }
import server/http { SignedIn, Staff }
import server/row
import server/verbs { Verbs }
import ./access
import ./grade { Diameter, Minimum }

pub fn add_routes(edit router: http.Router<Text>) {
  router.query("GET /minimum-grade", show_minimum)
  router.change("PUT /minimum-grade", set_minimum)
}

data Band is Json, Row { from_diameter_mm: Diameter, permille: Minimum }

type Bands = List<Band> where it.size <= 50, "must have at most 50 rows"

data Setting is Json { permille: Minimum, by_diameter: List<Band> }

// A list that's left out is kept. A null could mean either that or to clear it, so it's refused.
data NewSetting { permille: Minimum, by_diameter: Bands? }
NewSetting is Json { null_is_none = false }

fn current(edit tx: Tx) -> Setting {
  Setting {
    permille: row.required(tx.one<Minimum>("select permille from {access.minimum_grade()}")),
    by_diameter: tx.all<Band>("select * from {access.by_diameter()} order by from_diameter_mm"),
  }
}

fn show_minimum(_: SignedIn<Text>, edit tx: Tx) -> Setting { current(edit tx) }

fn set_minimum(supervisor: Staff<Text>, edit tx: Tx, new: NewSetting) -> Setting {
  tx.must_change(
    "update {access.minimum_grade_for(supervisor)} set permille = {new.permille} where is_only_row"
  )
  if new.by_diameter is some(bands) { replace_bands(supervisor, edit tx, bands) }
  current(edit tx)
}

fn replace_bands(supervisor: Staff<Text>, edit tx: Tx, bands: [Band]) {
  error.check(
    Set.of(bands.map(band => band.from_diameter_mm)).size == bands.size,
    "Two rows can't start from the same diameter.",
    code: "repeated_diameter",
  )
  tx.execute("delete from {access.by_diameter_for(supervisor)} where true")
  _ = tx.insert_all(access.by_diameter_for(supervisor), bands)
}
