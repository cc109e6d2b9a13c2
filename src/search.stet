// Searching pipes by a filter, such as `slope_permille < 2 and material = "clay"`.
import filters { Filter, Value }
import sql { Row }
import unicode
import server/db { Page, PageRequest, Tx }
import server/db_query { FieldOf, Query, column }
import server/http { SignedIn }
import server/owned
import server/verbs { Verbs }
import ./access
import ./grade { Minimum, Slope }
import ./minimum_grade
import ./pipes { Graded, Measured }

pub fn add_routes(edit router: http.Router<Text>) { router.query("GET /pipes", search_pipes) }

// A blank filter matches every pipe, and a blank sort orders them by code.
pub data Search is http.Query { filter: Text = "", sort: Text = "" }

pub type Paging = owned.Wanted<500>

fn search_pipes(_: SignedIn<Text>, edit tx: Tx, search: Search, paging: Paging) -> Page<Graded> {
  results(edit tx, search, paging.page())
}

pub fn results(edit tx: Tx, search: Search, wanted: PageRequest) -> Page<Graded> {
  minimum = minimum_grade.current(edit tx)
  page = query(search, minimum).page_in<Measured>(edit tx, wanted)
  Page { items: page.items.map(pipe => pipe.graded(minimum)), next: page.next }
}

// Fails with 400 if the search couldn't be run.
pub fn validate(edit tx: Tx, search: Search) { _ = query(search, minimum_grade.current(edit tx)) }

fn query(search: Search, minimum: Minimum) -> Query {
  var filter = if search.filter.is_blank() {
    filters.everything()
  } else {
    filters.parse(search.filter)
  }

  trim_whole_texts(edit filter)
  db_query.build("pipes", filter, filters.parse_sort(search.sort), _ => {
    db_query.table(searchable(minimum), fields(), rule: filters.everything(), key: ["code"])
  })
}

data Searchable is Row {
  measured: Measured,
  material_key: Text?,
  street_key: Text?,
  slope_permille: Slope,
  flag: Text,
}

// This repeats grade.stet's rules in SQL, so that the database can pick and order the rows. The
// slopes and flags in a reply still come from grade.stet, and a test holds the two together.
fn searchable(minimum: Minimum) -> sql.Rows<Searchable> {
  """
    select *,
      case
        when slope_permille < 0 then 'reverse'
        when slope_permille < {minimum} then 'flat'
        else 'ok'
      end as flag
    from (
      select *,
        (upstream_invert_mm - downstream_invert_mm) * {grade.units_per_whole} / length_mm * 0.0001
          as slope_permille
      from {pipes.measured()}
      left join (select code, material_key, street_key from {access.pipes()}) keys using (code)
    ) sloped
    """
}

fn fields() -> List<FieldOf<Searchable>> {
  [
    column("code", :text),
    column("upstream", :text),
    column("downstream", :text),
    column("length_mm", :int),
    column("diameter_mm", :int),
    column<Searchable>("material", :text).compared_by(column("material_key", :text), untrimmed_key),
    column<Searchable>("street", :text).compared_by(column("street_key", :text), untrimmed_key),
    column("upstream_invert_mm", :int),
    column("downstream_invert_mm", :int),
    column("slope_permille", :decimal),
    column("flag", :text),
  ]
}

// ## Spaces
// A stored key has no spaces at its ends, so they're dropped from a text that's compared with all
// of one. They count in a text that's looked for inside one, or "Oak " would find Oakland Road.

// The dots keep the text's ends from being trimmed.
fn untrimmed_key(value: Value) -> Value {
  :text(name) = value else return value
  :text(unicode.name_key(".{name}.").trim_prefix(".").trim_suffix("."))
}

expect untrimmed_key(:text(". ST.")).is_same_as(:text(". st."))

// allow(may-not-terminate): it walks a tree, which `filters.parse` keeps to 100 levels.
fn trim_whole_texts(edit filter: Filter) {
  match edit filter {
    :all_of(parts) | :any_of(parts) | :none_of(parts) => for edit part in parts {
      trim_whole_texts(edit part)
    }
    :compare(_, :contains | :starts_with | :like, _) | :is_null(_) | :exists(_, _) => {}
    :compare(left, _, right) => {
      if edit left is :value(value) { trim(edit value) }
      if edit right is :value(value) { trim(edit value) }
    }
    :one_of(_, values) => for edit value in values { trim(edit value) }
  }
}

fn trim(edit value: Value) {
  if value is :text(text) { value = :text(unicode.trim(text)) }
}
