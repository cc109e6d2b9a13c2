// How a search matches text. A street or a material is stored with a key, which is the same however
// its case, its gaps and its apostrophes were typed. A filter's texts are respelled to suit the
// fields that they meet, and the database then compares the two.
import error
import filters { Comparison, Filter, Operand, Value }
import sql { ColumnOf }
import unicode
import server/db_query { FieldOf, column }
import ./grade { Flag }

// ## Keys

// A key is in lower case, with plain marks and no spaces at its ends. Keys are stored with the
// pipes, so a change to how they're made needs a migration.
pub fn key_of(name: Str) -> Text { with_plain_marks(unicode.name_key(name)) }

// Makes each run of spaces one ordinary space, even at an end, and each curly apostrophe a straight
// one.
fn with_plain_marks(text: Str) -> Text {
  var plain = ""
  for character in text.chars {
    if character.is_space() {
      if not plain.ends_with(" ") { plain.push(' ') }
    } else {
      plain.push_char(if character is '‘' | '’' { '\'' } else { character })
    }
  }

  plain
}

expect with_plain_marks("  ‘T \u{a0}Hooft’s\t") == " 'T Hooft's "

// Puts a filter's text in a key's case, once `respell_text` has seen to its marks and its ends. The
// dots keep those ends from being trimmed.
fn untrimmed_key(value: Value) -> Value {
  :text(name) = value else return value
  :text(unicode.name_key(".{name}.").trim_prefix(".").trim_suffix("."))
}

expect untrimmed_key(:text(". ST.")).is_same_as(:text(". st."))

// ## Fields

// A name or a flag is compared and sorted by its key. A code goes by its own capitals, since its
// key would have no index, and would put '_' before the letters. So a text is put in capitals to
// meet a code, which only goes by its key to meet a name or a flag.
pub type Kind = code | name | flag

// A text in the rows T, with the columns that have it as it's shown and as a key.
pub data TextField<T> { kind: Kind, shown: ColumnOf<T>, key: ColumnOf<T> }

pub fn TextField.query_fields(self) -> List<FieldOf<T>> {
  (shown, key) = (column(@shown, :text), column(@key, :text))
  match @kind {
    :name | :flag => [shown.compared_by(key, untrimmed_key)]
    :code => {
      as_key = column(@key, :text, named: key_name(shown.name))
      [shown, as_key.compared_by(key, untrimmed_key)]
    }
  }
}

fn key_name(field: Str) -> Text { "lower({field})" }

// Returns none for a value, or a field that isn't a text.
fn kind_of<T>(operand: Operand, fields: [TextField<T>]) -> Kind? {
  :field(name) = operand else return none
  fields.first_where(field => field.shown.name == name.text)?.kind
}

// ## Filters

// Fails with 400 if the filter asks for a flag that doesn't exist.
// allow(may-not-terminate): it walks a tree, which `filters.parse` keeps to 100 levels.
pub fn respell<T>(edit filter: Filter, fields: [TextField<T>]) {
  match edit filter {
    :all_of(parts) | :any_of(parts) | :none_of(parts) => for edit part in parts {
      respell(edit part, fields)
    }
    :is_null(_) | :exists(_, _) => {}
    :compare(left, comparison, right) => {
      (left_kind, right_kind) = (kind_of(left, fields), kind_of(right, fields))
      respell_side(edit left, left_kind, comparison, meets: right_kind)
      respell_side(edit right, right_kind, comparison, meets: left_kind)
    }
    :one_of(left, values) => {
      left_kind = kind_of(left, fields)
      for edit value in values { respell_text(edit value, :equal, meets: left_kind) }

      // A list only has values, so a text on the left of `in` meets no field.
      if edit left is :value(value) { respell_text(edit value, :equal, meets: none) }
    }
  }
}

fn respell_side(edit side: Operand, kind: Kind?, comparison: Comparison, meets: Kind?) {
  needs_key = kind == :code and meets is some(:name | :flag)
  match edit side {
    :field(name) => if needs_key { name.text = key_name(name.text) }
    :value(value) => respell_text(edit value, comparison, meets)
  }
}

// Spaces at a text's ends are dropped if it's compared with all of another, since a key has none.
// They count if it's looked for inside one, or "Oak " would find Oakland Road.
fn respell_text(edit value: Value, comparison: Comparison, meets: Kind?) {
  :text(typed) = value else return
  text = with_plain_marks(typed)
  if comparison == :equal and meets == :flag { check_flag(text) }
  value = :text(if comparison is :contains | :starts_with | :like { text } else { text.trim() })
  if meets == :code and untrimmed_key(value) is :text(key) { value = :text(key.upper_ascii()) }
}

// A misspelled flag would find nothing, which reads as if no pipe had that fault.
fn check_flag(text: Str) {
  error.check(
    Flag.from_name(unicode.name_key(text)) is not none,
    "A flag is ok, flat or reverse.",
    code: "unknown_flag",
  )
}
