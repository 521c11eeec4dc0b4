// The grid of fields that a storm is mapped on. Columns are lettered from the west, and rows are
// numbered from the north, so the northwest corner is A1.

// A form shows the message that follows each `where`.
pub type Column = Int where 1 <= it <= 26, "A map has 1 to 26 columns."
pub type Row = Int where 1 <= it <= 40, "A map has 1 to 40 rows."
