// The repair spreadsheet's columns, and how each cell is written.
import csv
import ./date_words { has_only_date_words }
import ./pipes { Graded }

// A spreadsheet would turn a code such as 007 or 3-4 into a number or a date, unless it's `:words`.
pub table Column       | format: csv.ColumnFormat {
  code                 | :words
  flag                 | :general
  slope_permille       | :general
  street               | :words
  material             | :words
  diameter_mm          | :general
  length_mm            | :general
  upstream             | :words
  upstream_invert_mm   | :general
  downstream           | :words
  downstream_invert_mm | :general
  minimum_permille     | :general
  shortfall_mm         | :general
  accumulated_area_m2  | :general
}

// Only a ranked spreadsheet has the area.
pub const usual_columns: List<Column> = Column.all.filter(column => column != :accumulated_area_m2)

pub fn Column.cell(self, graded: Graded, area_m2: Int? = none) -> Text {
  pipe = graded.pipe.value
  match self {
    :code => pipe.code
    :flag => graded.flag.name
    :slope_permille => graded.slope_permille.text()
    :street => pipe.street else ""
    :material => pipe.material else ""
    :diameter_mm => number_or_blank(pipe.diameter_mm)
    :length_mm => "{pipe.length_mm}"
    :upstream => pipe.upstream
    :upstream_invert_mm => "{graded.upstream_invert_mm}"
    :downstream => pipe.downstream
    :downstream_invert_mm => "{graded.downstream_invert_mm}"
    :minimum_permille => graded.minimum_permille.text()
    :shortfall_mm => "{graded.shortfall_mm}"
    :accumulated_area_m2 => number_or_blank(area_m2)
  }
}

fn number_or_blank(number: Int?) -> Text {
  if number is some(known) { "{known}" } else { "" }
}

// `:words` leaves a date that has letters, such as SEP-1. `:codes` marks it, but it marks MH-101
// too, so it's kept for the cells that need it.
fn Column.format_of(self, cell: Str) -> csv.ColumnFormat {
  if @format == :words and has_only_date_words(cell) { :codes } else { @format }
}

pub fn sheet_of<T>(rows: [T], columns: [Column], cell_of: fn(Column, T) -> Text) -> csv.Writer {
  var sheet = csv.Writer.for_people(',')
  sheet.write_row(columns.map(column => Text(column.name)))
  for row in rows {
    cells = columns.map(column => cell_of(column, row))
    formats = List.filled_by(columns.size, at => columns[at].format_of(cells[at]))
    sheet.write_row_with_nulls(cells, nulls: [], kinds: formats)
  }

  sheet
}
