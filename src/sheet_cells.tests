import ./fields { Code, Name }
import ./helpers { between }
import ./pipes { Measured, Pipe }

// Writes a flagged pipe that has this code and this name wherever it can, and returns those cells.
fn typed_cells(code: Code, name: Name) -> List<Text> {
  pipe = Pipe { ..between(code, code, code), street: name, material: name }
  measured = Measured { pipe, upstream_invert_mm: 0, downstream_invert_mm: 1, minimum_permille: 5 }
  var sheet = sheet_of([measured.graded()], usual_columns, (column, graded) => column.cell(graded))
  row = csv.rows(sheet.take_text(), ',')[1]
  typed: [Column] = [:code, :upstream, :downstream, :street, :material]
  typed.map(column => row[Int(column)])
}

test "a code or a name is marked if it spells a date or a time, and not for having a month in it" {
  var texts: List<(Text, Bool)> = [("9 am", true), ("12 PM", true), ("Sept 4", true)]
  for plain in ["MH 101", "P 1", "PM 1", "12A", "12", "Oak Street"] { texts.push((plain, false)) }
  year = "January February March April May June July August September October November December"
  for full in year.words() {
    for month in [full, full.first_bytes(3)] {
      for date in ["{month} 5", "5 {month}", "{month} 2020", "5 {month} 20", "{month} 05 2020"] {
        texts.push((date, true))
      }

      for plain in ["{month}", "{month} 5 Avenue", "MH {month} 5", "{month}X 5"] {
        texts.push((plain, false))
      }
    }
  }

  for (name, is_marked) in texts {
    for separator in ["", "-", "."] {
      (code, mark) = (name.upper_ascii().replace(" ", separator), if is_marked { "'" } else { "" })
      expect typed_cells(code, name) == [code, code, code, name, name].map(cell => "{mark}{cell}")
    }
  }
}
