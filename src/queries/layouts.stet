// Lines up a table one row at a time, for a table that's too long to hold. Every row has to be
// passed to `fit` before any is passed to `line`.
import unicode

data Field { align: unicode.Align, width: Int = 0 }

pub type Layout { fields: List<Field> }

pub fn Layout.new(alignments: [unicode.Align]) -> Layout {
  Layout { fields: alignments.map(align => Field { align }) }
}

// Widens any column that's too narrow for its cell.
pub fn Layout.fit(edit self, cells: [Text]) {
  require cells.size == @fields.size

  for index, cell in cells {
    edit field = @fields[index]
    field.width = max(field.width, unicode.display_width(cell))
  }
}

// There are two spaces between columns, as in `unicode.format_table`.
pub fn Layout.line(self, cells: [Text]) -> Text {
  require cells.size == @fields.size

  var line = ""
  for index, field in @fields {
    if index > 0 { line.add("  ") }
    line.add(match field.align {
      :left => unicode.pad_end(cells[index], field.width)
      :right => unicode.pad_start(cells[index], field.width)
    })
  }

  line + "\n"
}
