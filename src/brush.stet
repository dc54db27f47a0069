// The two brushstrokes that end each report. Each turn so far is two characters wide.
import ./dough { Dough }

// From the lowest to the highest. Solid paint is for dough that's rising or at its peak, and the
// marks of a dry brush are for dough that has slumped.
const fat_marks = ['▃', '▄', '▅', '▆', '▇', '█']
const dry_marks = ['⠄', '⠤', '⠢', '⠖', '⠳', '⠻']

// Each mark stands for two units of height, and the last for anything higher.
fn mark(dough: Dough, height: Size) -> Char {
  claim if dough.phase() == :slumped { '\u{2800}' <= result <= '⣿' } else { '▃' <= result <= '█' }

  level = min(height / 2, 5)
  if dough.phase() == :slumped { dry_marks[level] } else { fat_marks[level] }
}

// The first mark of each turn is halfway from the turn before, so that a stroke swells smoothly.
pub fn stroke(history: [Dough]) -> Text {
  var line = "", previous: Size = 0
  for dough in history {
    line.push_char(mark(dough, (previous + dough.height) / 2))
    line.push_char(mark(dough, dough.height))
    previous = dough.height
  }

  line
}
