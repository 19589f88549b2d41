// The tables here have as many columns as the reporter's data, so each row keeps its text in a
// list, and a column's field is a position in that.
import extra/data_table { Column }

// The first column names the rows, and takes any spare room. Each of the others is wide enough for
// its longest figure, since one that's cut off would read as another.
pub fn fitted(headings: [Text], rows: [List<Text>]) -> List<Column> {
  List.filled_by(headings.size, position => {
    longest = rows.map(row => row[position].char_count()).max() else 0
    pixels = max(longest * 8, headings[position].char_count() * 7) + 28
    data_table.column(
      "{position}",
      headings[position],
      width: if position == 0 { none } else { pixels.clamp(80, 280) },
      numeric: position > 0,
      has_data: false,
    )
  })
}

pub fn position_of(field: Str) -> Int {
  field.to_int() else panic("a column's field is its position")
}
