// Tests write a small map on one line, with a space between its rows. This gives each row a line.
pub fn map_from(rows: Str) -> Text { rows.replace(" ", "\n") }
