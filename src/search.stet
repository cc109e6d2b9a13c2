// Searching pipes by a filter, such as `slope_permille < 2 and material = "clay"`.
import filters
import sql { Row }
import server/db { Page, PageRequest, Tx }
import server/db_query { FieldOf, Query, column }
import server/http { SignedIn }
import server/verbs { Verbs }
import ./access
import ./grade { Slope }
import ./parameters { Only, Paging }
import ./pipes { Graded, Measured }
import ./text_match { TextField }

pub fn add_routes(edit router: http.Router<Text>) { router.query("GET /pipes", search_pipes) }

// A blank filter matches every pipe, and a blank sort orders them by code.
pub data Search is http.Query { filter: Text = "", sort: Text = "" }
Search is parameters.Names { names = ["filter", "sort", "limit", "after"] }

fn search_pipes(
  _: SignedIn<Text>,
  edit tx: Tx,
  _: Only<Search>,
  search: Search,
  paging: Paging,
) -> Page<Graded> {
  results(edit tx, search, paging.page())
}

pub fn results(edit tx: Tx, search: Search, wanted: PageRequest) -> Page<Graded> {
  page = query(search).page_in<Measured>(edit tx, wanted)
  Page { items: page.items.map(pipe => pipe.graded()), next: page.next }
}

// Every pipe that the filter finds, in order of code.
pub fn all_found(filter: Str) -> sql.Statement<Measured> {
  query(Search { filter }).select<Measured>()
}

// Fails with 400 if the search couldn't be run.
pub fn validate(search: Search) { _ = query(search) }

fn query(search: Search) -> Query {
  var filter = if search.filter.is_blank() {
    filters.everything()
  } else {
    filters.parse(search.filter)
  }

  texts = text_fields()
  text_match.respell(edit filter, texts)
  db_query.build("pipes", filter, filters.parse_sort(search.sort), _ => {
    fields = texts.flat_map(text => text.query_fields()) + number_fields()
    db_query.table(searchable(), fields, rule: filters.everything(), key: ["code"])
  })
}

data Searchable is Row {
  measured: Measured,
  code_key: Text,
  upstream_key: Text,
  downstream_key: Text,
  material_key: Text?,
  street_key: Text?,
  slope_permille: Slope,
  flag: Text,
  shortfall_mm: Int,
}

// This repeats grade.stet's rules in SQL, so that the database can pick and order the rows. A
// reply's slopes, flags and shortfalls still come from grade.stet, and a test holds the two
// together.
fn searchable() -> sql.Rows<Searchable> {
  """
    select *,
      lower(code) as code_key, lower(upstream) as upstream_key, lower(downstream) as downstream_key,
      case
        when slope_permille < 0 then 'reverse'
        when slope_permille < minimum_permille then 'flat'
        else 'ok'
      end as flag,
      greatest(
        ceil(minimum_permille * length_mm * 0.001)::bigint
          - (upstream_invert_mm - downstream_invert_mm),
        0) as shortfall_mm
    from (
      select *,
        (upstream_invert_mm - downstream_invert_mm) * {grade.units_per_whole} / length_mm * 0.0001
          as slope_permille
      from {pipes.measured()}
      left join (select code, material_key, street_key from {access.pipes()}) keys using (code)
    ) sloped
    """
}

fn text_fields() -> List<TextField<Searchable>> {
  [
    TextField { kind: :code, shown: "code", key: "code_key" },
    TextField { kind: :code, shown: "upstream", key: "upstream_key" },
    TextField { kind: :code, shown: "downstream", key: "downstream_key" },
    TextField { kind: :name, shown: "material", key: "material_key" },
    TextField { kind: :name, shown: "street", key: "street_key" },
    TextField { kind: :flag, shown: "flag", key: "flag" },
  ]
}

fn number_fields() -> List<FieldOf<Searchable>> {
  [
    column("length_mm", :int),
    column("diameter_mm", :int),
    column("upstream_invert_mm", :int),
    column("downstream_invert_mm", :int),
    column("own_upstream_invert_mm", :int),
    column("own_downstream_invert_mm", :int),
    column("slope_permille", :decimal),
    column("minimum_permille", :decimal),
    column("shortfall_mm", :int),
  ]
}
