// Searching pipes by a filter, such as `slope_permille < 2 and material = "clay"`.
import error
import filters { Comparison, Filter, Operand, Value }
import sql { Row }
import unicode
import server/db { Page, PageRequest, Tx }
import server/db_query { FieldOf, Query, column }
import server/http { SignedIn }
import server/owned
import server/verbs { Verbs }
import ./access
import ./fields { with_plain_marks }
import ./grade { Flag, Slope }
import ./parameters { Only }
import ./pipes { Graded, Measured }

pub fn add_routes(edit router: http.Router<Text>) { router.query("GET /pipes", search_pipes) }

// A blank filter matches every pipe, and a blank sort orders them by code.
pub data Search is http.Query { filter: Text = "", sort: Text = "" }
Search is parameters.Names { names = ["filter", "sort", "limit", "after"] }

pub type Paging = owned.Wanted<500>

fn search_pipes(
  _: SignedIn<Text>,
  edit tx: Tx,
  _: Only<Search>,
  search: Search,
  paging: Paging,
) -> Page<Graded> {
  results(edit tx, search, paging.page())
}

pub fn results(edit tx: Tx, search: Search, wanted: PageRequest) -> Page<Graded> {
  page = query(search).page_in<Measured>(edit tx, wanted)
  Page { items: page.items.map(pipe => pipe.graded()), next: page.next }
}

// Every pipe that the filter finds, in order of code.
pub fn all_found(filter: Str) -> sql.Statement<Measured> {
  query(Search { filter }).select<Measured>()
}

// Fails with 400 if the search couldn't be run.
pub fn validate(search: Search) { _ = query(search) }

fn query(search: Search) -> Query {
  var filter = if search.filter.is_blank() {
    filters.everything()
  } else {
    filters.parse(search.filter)
  }

  respell(edit filter)
  db_query.build("pipes", filter, filters.parse_sort(search.sort), _ => {
    db_query.table(searchable(), fields(), rule: filters.everything(), key: ["code"])
  })
}

data Searchable is Row {
  measured: Measured,
  code_key: Text,
  upstream_key: Text,
  downstream_key: Text,
  material_key: Text?,
  street_key: Text?,
  slope_permille: Slope,
  flag: Text,
  shortfall_mm: Int,
}

// This repeats grade.stet's rules in SQL, so that the database can pick and order the rows. A
// reply's slopes, flags and shortfalls still come from grade.stet, and a test holds the two
// together.
fn searchable() -> sql.Rows<Searchable> {
  """
    select *,
      lower(code) as code_key, lower(upstream) as upstream_key, lower(downstream) as downstream_key,
      case
        when slope_permille < 0 then 'reverse'
        when slope_permille < minimum_permille then 'flat'
        else 'ok'
      end as flag,
      greatest(
        ceil(minimum_permille * length_mm * 0.001)::bigint
          - (upstream_invert_mm - downstream_invert_mm),
        0) as shortfall_mm
    from (
      select *,
        (upstream_invert_mm - downstream_invert_mm) * {grade.units_per_whole} / length_mm * 0.0001
          as slope_permille
      from {pipes.measured()}
      left join (select code, material_key, street_key from {access.pipes()}) keys using (code)
    ) sloped
    """
}

fn fields() -> List<FieldOf<Searchable>> {
  [
    column("code", :text),
    column("upstream", :text),
    column("downstream", :text),
    column("length_mm", :int),
    column("diameter_mm", :int),
    column<Searchable>("material", :text).compared_by(column("material_key", :text), untrimmed_key),
    column<Searchable>("street", :text).compared_by(column("street_key", :text), untrimmed_key),
    column("upstream_invert_mm", :int),
    column("downstream_invert_mm", :int),
    column("own_upstream_invert_mm", :int),
    column("own_downstream_invert_mm", :int),
    column("slope_permille", :decimal),
    column("minimum_permille", :decimal),
    column("shortfall_mm", :int),
    column<Searchable>("flag", :text).compared_by(column("flag", :text), untrimmed_key),
    key_field("code", "code_key"),
    key_field("upstream", "upstream_key"),
    key_field("downstream", "downstream_key"),
  ]
}

// ## Spaces and case
// A stored key has no spaces at its ends, so they're dropped from a text that's compared with all
// of one. They count in a text that's looked for inside one, or "Oak " would find Oakland Road.
// A key's gaps and apostrophes are plain ones, so every text's are made plain too.
//
// A key is in lower case, as a flag is. A code is compared and sorted in its own capitals, since
// its key would have no index, and would put '_' before the letters. So a text is put in capitals
// to meet a code, which only goes by its key to meet a street, a material or a flag.

// The dots keep the text's ends from being trimmed.
fn untrimmed_key(value: Value) -> Value {
  :text(name) = value else return value
  :text(unicode.name_key(".{name}.").trim_prefix(".").trim_suffix("."))
}

expect untrimmed_key(:text(". ST.")).is_same_as(:text(". st."))

fn key_name(field: Str) -> Text { "lower({field})" }

fn key_field(field: Str, key: sql.ColumnOf<Searchable>) -> FieldOf<Searchable> {
  column(key, :text, named: key_name(field)).compared_by(column(key, :text), untrimmed_key)
}

fn is_code(operand: Operand) -> Bool {
  operand is :field(name) and name.text is "code" | "upstream" | "downstream"
}

fn has_key(operand: Operand) -> Bool {
  operand is :field(name) and name.text is "street" | "material" | "flag"
}

// allow(may-not-terminate): it walks a tree, which `filters.parse` keeps to 100 levels.
fn respell(edit filter: Filter) {
  match edit filter {
    :all_of(parts) | :any_of(parts) | :none_of(parts) => for edit part in parts {
      respell(edit part)
    }
    :is_null(_) | :exists(_, _) => {}
    :compare(left, comparison, right) => {
      respell_side(edit left, comparison, right)
      respell_side(edit right, comparison, left)
    }
    :one_of(other, values) => {
      for edit value in values { respell_text(edit value, :equal, other) }
      if edit other is :value(value) { respell_text(edit value, :equal, :value(:null)) }
    }
  }
}

fn respell_side(edit side: Operand, comparison: Comparison, other: Operand) {
  needs_key = is_code(side) and has_key(other)
  match edit side {
    :field(name) => if needs_key { name.text = key_name(name.text) }
    :value(value) => respell_text(edit value, comparison, other)
  }
}

fn respell_text(edit value: Value, comparison: Comparison, other: Operand) {
  :text(typed) = value else return
  text = with_plain_marks(typed)
  if comparison == :equal and other is :field(name) and name.text == "flag" { check_flag(text) }
  value = :text(if comparison is :contains | :starts_with | :like { text } else { text.trim() })
  if is_code(other) and untrimmed_key(value) is :text(key) { value = :text(key.upper_ascii()) }
}

// A misspelled flag would find nothing, which reads as if no pipe had that fault.
fn check_flag(text: Str) {
  error.check(
    Flag.from_name(unicode.name_key(text)) is not none,
    "A flag is ok, flat or reverse.",
    code: "unknown_flag",
  )
}
