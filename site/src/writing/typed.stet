// Tells which of the lines that the reader types have to go out exactly as they are.
import ../reading/email
import ../reading/raw_text { without_blank_ends }

// Returns the positions of the lines that are quotations, or would be code in a pasted email.
pub fn exact_lines(text: Str) -> Set<Int> {
  claim every at, line in email.read_body(text) {
    if line.role == :code or line.raw().starts_with(">") { result.has(at) }
  }

  var exact = Set<Int>(), is_in_patch = false
  for at, line in email.read_body(text) {
    raw = line.raw()

    // A hunk's empty line of context is one space, and git misses it if it's dropped.
    is_in_patch = line.is_patch or (is_in_patch and raw == " ")
    if is_in_patch or line.role == :code or raw.trim_start().starts_with(">") { exact.add(at) }
  }

  exact
}

// Takes the spaces and line breaks off the end, but for those in a line that has to be exact.
pub fn trim_end(text: Str) -> Str {
  claim result.bytes.is_prefix_of(text) and result.size >= text.trim_end().size

  exact = text.split('\n').list()[..exact_end(text)]
  text[..max(text.trim_end().size, exact.sum(line => line.size + 1) - 1)]
}

// Drops the blank lines at both ends, but for those that have to be exact.
pub fn trim_lines(text: Str) -> Text { without_blank_ends(text, min_end: exact_end(text)) }

// Returns the line after the last that has to be exact.
fn exact_end(text: Str) -> Int { (exact_lines(text).keys().max() else -1) + 1 }
