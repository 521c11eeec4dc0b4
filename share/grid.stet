// The grid of fields that a storm is mapped on. Columns are lettered from the west, and rows are
// numbered from the north, so the northwest corner is A1.

// A form shows the message that follows each `where`.
pub type Column = Int where 1 <= it <= 26, "A map has 1 to 26 columns."
pub type Row = Int where 1 <= it <= 40, "A map has 1 to 40 rows."

// Where a field is. Squares sort as a page is read.
pub data Square { row: Row, column: Column }

pub Square is Ordered

fn Square.north(self) -> Square? { Square { row: try Row.of(@row - 1), column: @column } }
fn Square.west(self) -> Square? { Square { row: @row, column: try Column.of(@column - 1) } }
pub fn Square.east(self) -> Square? { Square { row: @row, column: try Column.of(@column + 1) } }
pub fn Square.south(self) -> Square? { Square { row: try Row.of(@row + 1), column: @column } }

// The squares that share a side with this one, in order.
pub fn Square.adjoining(self) -> List<Square> {
  claim every other: Square {
    result.has(other) == ((@row - other.row).abs() + (@column - other.column).abs() == 1)
  }

  claim result.strictly_sorted((a, b) => a < b)

  [@north(), @west(), @east(), @south()].filter_map(square => square)
}

// The neighbor on the opposite side from `across`, which is a neighbor too.
pub fn Square.away_from(self, across: Square) -> Square? {
  Square {
    row: try Row.of(2 * @row - across.row),
    column: try Column.of(2 * @column - across.column),
  }
}

const letters = "ABCDEFGHIJKLMNOPQRSTUVWXYZ"

pub fn column_letter(column: Column) -> Text { "{Char(letters[column - 1])}" }

// A square is written and sent as its label, such as C12.
pub Square is Shown, FromText {
  fn text(self) -> Text { "{column_letter(@column)}{@row}" }

  fn read(label: Str) -> Square? {
    letter = try label.bytes.first()
    column = try Column.of(Int(letter) - Int('A') + 1)
    row = try Row.of(try label.bytes[1..].parse_digits(10))
    Square { row, column }
  }
}

expect Square { row: 12, column: 3 }.text() == "C12"
expect Square.read(each("", "A", "A0", "A41", "a1", "11", "A-1", "é1")) is none

test "a square's label reads back" (square: Square) { expect Square.read("{square}") == square }
