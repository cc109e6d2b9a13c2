// The town's minimum grade, which a supervisor sets.
import json { Json }
import server/db { Tx }
import server/http { SignedIn, Staff }
import server/row
import server/verbs { Verbs }
import ./access
import ./grade { Minimum }

pub fn add_routes(edit router: http.Router<Text>) {
  router.query("GET /minimum-grade", show_minimum)
  router.change("PUT /minimum-grade", set_minimum)
}

data Setting is Json { permille: Minimum }

fn show_minimum(_: SignedIn<Text>, edit tx: Tx) -> Setting {
  Setting {
    permille: row.required(tx.one<Minimum>("select permille from {access.minimum_grade()}")),
  }
}

fn set_minimum(supervisor: Staff<Text>, edit tx: Tx, new: Setting) -> Setting {
  tx.must_change(
    "update {access.minimum_grade_for(supervisor)} set permille = {new.permille} where is_only_row"
  )
  new
}
