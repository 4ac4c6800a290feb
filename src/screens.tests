// Helpers for tests that read the screen back.
import extra/tui { Frame, Style }
import ./art { Rgb }
import ./model { Model }

// Every character on the screen, with its style.
pub data Shot { text: Text, rows: List<List<(Char, Style)>> }

pub fn Shot.of(frame: Frame) -> Shot {
  rows = frame.runs().map(row => row.flat_map(run => run.text.char_list().map(c => (c, run.style))))
  Shot { text: frame.text(), rows }
}

pub fn Shot.expect_texts(self, wanted: [Str]) {
  for text in wanted { expect @text.contains(text) }
}

// What's said below the room at 80 by 24, as one line.
pub fn Shot.message(self) -> Text { @text.lines()[20..23].join(" ").words().list().join(" ") }

pub fn Shot.key_bar(self) -> Text { @text.lines()[23] }

pub fn Shot.text_at(self, column: Int, row: Int, width: Int) -> Text {
  var text = ""
  for (symbol, _) in @rows[row][column..column + width] { text.push_char(symbol) }
  text
}

pub fn Shot.line(self, row: Int) -> Text { @text_at(0, row, @rows[row].size) }

pub fn Shot.style_at(self, column: Int, row: Int) -> Style { @rows[row][column].1 }

pub fn Shot.has_style(self, wanted: Style) -> Bool {
  @rows.any(row => row.any(((_, style)) => style == wanted))
}

pub fn Shot.background_at(self, column: Int, row: Int) -> Rgb? {
  if @style_at(column, row).background is :rgb(red, green, blue) {
    (red, green, blue)
  } else {
    none
  }
}

// How a panel should be named wherever it's drawn, with its eyes or its drips.
pub fn label_of(body: Model, number: Int) -> Text {
  if number == 1 { "•1•" } else if body.damp.has(number) { "~{number}~" } else { " {number} " }
}

pub fn color_of(body: Model, number: Int) -> Rgb {
  if number == 1 {
    art.paint
  } else if body.damp.has(number) {
    art.wet_cardboard
  } else {
    art.cardboard
  }
}
