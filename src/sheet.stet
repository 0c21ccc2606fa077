// What a board's file and a blank's have in common: numbered lines, comments and rows of lengths.
import ./lengths { Length }

// Something wrong with a file. `line` is none if no one line is to blame.
pub data Mistake { line: Int?, message: Text }

// A line without its comment or the space around it.
pub data Line { number: Int, text: Text }

// Returns the lines that say something.
pub fn lines(text: Str) -> List<Line> {
  var found = List<Line>()
  for index, line in text.trim_prefix("\u{feff}").lines() {
    content = line.cut('#').0.trim()
    if not content.is_empty() { found.push(Line { number: index + 1, text: content }) }
  }

  found
}

pub fn Line.mistake(self, message: Str) -> Mistake { Mistake { line: @number, message } }

// Splits off the first word, which is how headings and settings are told from rows.
pub fn Line.keyword(self) -> (Str, Str) {
  word = @text.words().first() else ""
  (word, @text.trim_prefix(word).trim())
}

// Cells are separated by commas, since a length such as 7 1/4 has a space in it.
pub fn Line.cells(self) -> List<Text> { @text.split(',').map(cell => Text(cell.trim())) }

// Reads a part of this line as a length.
pub fn Line.length(self, cell: Str) -> Length {
  lengths.parse(cell) catch problem { fail @mistake("`{cell}` {problem.message}") }
}

// Reads a part of this line as a length that can't be negative.
pub fn Line.size(self, cell: Str) -> Length {
  length = @length(cell)
  if length < 0 { fail @mistake("`{cell}` can't be negative") }
  length
}

// Checks that this row's distance from the tail follows that of the row before it.
pub fn Line.check_order(self, previous: Length?, distance: Length) {
  match previous {
    none => if distance != 0 {
      fail @mistake("the first row has to be at the tail, which is 0")
    }
    some(before) => if distance <= before {
      fail @mistake("each row has to be further from the tail than the one before")
    }
  }
}
