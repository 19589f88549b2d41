// The tables here have as many columns as the reporter's data, so each row keeps its text in a
// list, and a column's field is a position in that.
import extra/data_table { Column }

// The first column names the rows, and the others have figures.
pub fn from_headings(headings: [Text]) -> List<Column> {
  List.filled_by(
    headings.size,
    position => data_table.column(
      "{position}",
      headings[position],
      numeric: position > 0,
      has_data: false,
    ),
  )
}

pub fn position_of(field: Str) -> Int {
  field.to_int() else panic("a column's field is its position")
}
