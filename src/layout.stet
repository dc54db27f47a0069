// Lays a report out for the terminal: its paragraphs, wrapped to fit, and then the two strokes.
import unicode/wrapping
import ./brush { stroke }
import ./dough { Dough }

const line_width = 79

pub fn laid_out(paragraphs: [Text], your_history: [Dough], ryes_history: [Dough]) -> List<Text> {
  claim ends_with_strokes(result, your_history, ryes_history)

  paragraphs.flat_map(wrapped) + [labeled("you", your_history), labeled("rye", ryes_history)]
}

pub spec fn ends_with_strokes(lines: [Text], your_history: [Dough], ryes_history: [Dough]) -> Bool {
  lines.size >= 2
    and lines[lines.size - 2] == labeled("you", your_history)
    and lines[lines.size - 1] == labeled("rye", ryes_history)
}

// A line that fits is left alone, so that columns keep their spacing.
fn wrapped(paragraph: Text) -> List<Text> {
  if paragraph.char_count() <= line_width { return [paragraph] }
  wrapping.at_spaces(paragraph, F64(line_width), word => F64(word.char_count()))
}

fn labeled(name: Str, history: [Dough]) -> Text { "{name} {stroke(history)}" }
