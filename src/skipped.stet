// The text that the readers of schedules and traces pass over.
import ./problem { Problem }

// Lines are split at newlines, so whatever follows a carriage return here would be lost with it.
pub fn pass_over(text: [u8]) {
  if text.trim_end().has('\r') { fail Problem.hidden_line }
}

pub fn strip_comment(line: [u8]) -> [u8] {
  (content, rest) = line.cut('#')
  if rest is some(comment) { pass_over(comment) }
  content
}
