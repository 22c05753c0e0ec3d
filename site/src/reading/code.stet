// The fifth stage, which recognizes patches, source, logs and diagrams, whose spacing has to be
// kept.
import ./line { Line, are_intact }
import ./markers
import ./patches { is_hunk_line, patch_headers }

const patch_openers: List<Text> = ["diff -", "--- ", "+++ ", "@@ -"]

const code_openers: List<Text> = [
  "#include", "#define", "#if", "#else", "#endif", "/*", "*/", "//", "$ ", "^^", "struct ",
  "static ",
]

const oops_openers: List<Text> = ["BUG:", "RIP:", "Call Trace:", "Call trace:"]

const name_bytes = ascii_set_where(byte => byte is 'A'..='Z' | 'a'..='z' | '0'..='9' | '_')

pub fn mark(edit lines: [Line]) {
  claim are_intact(old lines, lines)

  mark_fences(edit lines)
  mark_patches(edit lines)

  var start = 0
  while start < lines.size {
    end = paragraph_end(lines, start)
    if lines[start].is_speech() { mark_paragraph(edit lines[start..end]) }
    start = end
  }

  // These come last, since they say nothing about the prose next to them.
  mark_oopses(edit lines)
  for edit line in lines {
    if is_setting(line.text.trim()) or is_footnote(line.text.trim()) { make_code(edit line) }
  }
}

// Returns the line after the run of speech, at one depth, that begins at `start`.
pub fn paragraph_end(lines: [Line], start: Int) -> Int {
  run_end(lines, start, line => line.is_speech())
}

// Returns the line after the run of those that belong, at one depth. A run has at least one line.
fn run_end(lines: [Line], start: Int, belongs: fn(Line) -> Bool) -> Int {
  size = lines[start..].find_where(line => not belongs(line) or line.depth != lines[start].depth)
  start + max(size else lines.size - start, 1)
}

// This also runs before the stages that set lines aside, since a fence can hold anything that they
// look for. Repairing wrapped lines can then close more fences.
pub fn mark_fences(edit lines: [Line]) {
  claim are_intact(old lines, lines)

  var start = 0
  while start < lines.size {
    if markers.fence_end(lines, start) is some(end) {
      for edit line in lines[start..=end] { make_code(edit line) }
      start = end
    }

    start += 1
  }
}

// With the signatures gone, a patch is taken to go on for as long as its lines look like one,
// whatever its hunks' counts say. Remarks interrupt it, so each depth remembers whether it's in
// one.
fn mark_patches(edit lines: [Line]) {
  var patch_depths = Set<Int>()
  for edit line in lines {
    if not line.is_speech() { continue }
    continues = is_hunk_line(line.text) or starts_with_any(line.text, patch_headers)
    if starts_with_any(line.text, patch_openers) or (continues and patch_depths.has(line.depth)) {
      patch_depths.add(line.depth)
      make_code(edit line)
    } else {
      patch_depths.swap_remove(line.depth)
    }
  }
}

// A plain-looking line is code too if it has the indent of its neighbors, or is outnumbered by
// them.
fn mark_paragraph(edit lines: [Line]) {
  for edit line in lines {
    if looks_like_code(line.text) { make_code(edit line) }
  }

  first = lines.find_where(line => line.role == :code) else return
  last = lines.find_last_where(line => line.role == :code) else return
  is_mostly_code = lines[first..=last].count(line => line.role == :code) * 2 > last - first
  for i in 0..lines.size {
    is_indented = lines[i].text.get(0) is some(' ' | '+' | '-') and not is_list_item(lines[i].text)
    if is_indented or (is_mostly_code and first < i < last) { make_code(edit lines[i]) }
  }
}

// People cut lines out of an oops, so its paragraph goes on past a mark such as "[...]".
fn mark_oopses(edit lines: [Line]) {
  var start = 0
  while start < lines.size {
    end = run_end(lines, start, line => line.is_speech() or line.role == :snip)
    if lines[start..end].any(line => starts_with_any(line.text.trim_start(), oops_openers)) {
      for edit line in lines[start..end] { make_code(edit line) }
    }

    start = end
  }
}

// As in "CONFIG_FOO=y" or "# CONFIG_FOO is not set".
fn is_setting(text: Str) -> Bool {
  if text.strip_prefix("# CONFIG_") is some(rest) {
    return rest.strip_suffix(" is not set") is some(name) and is_name(name)
  }

  (name, some(value)) = (text.strip_prefix("CONFIG_") else return false).cut('=') else return false
  is_string = value.starts_with("\"") and value.ends_with("\"")
  is_name(name) and (is_string or is_name(value.trim_prefix("-")))
}

fn is_name(text: Str) -> Bool { text.bytes.all(byte => name_bytes.has(byte)) }

// As in "[2] https://example.org/b".
fn is_footnote(text: Str) -> Bool {
  (number, some(rest)) = (text.strip_prefix("[") else return false).cut(']') else return false
  number.parse_digits(10) is not none
    and rest.trim_prefix(":").words().list() is [link]
    and link.contains("://")
}

fn make_code(edit line: Line) {
  if line.role == :prose { line.role = :code }
}

// Judges a line by itself.
pub fn looks_like_code(text: Str) -> Bool {
  trimmed = text.trim()
  is_indented = text.starts_with("    ") or text.starts_with("\u{a0}\u{a0}")
  is_aligned = text.trim_end().has('\t') or trimmed.contains("    ")
  is_indented
    or is_aligned
    or is_changed_line(text)
    or is_statement(trimmed)
    or is_log_line(trimmed)
    or is_diffstat(text)
}

fn is_changed_line(text: Str) -> Bool {
  text.trim_end() is "+" | "---"
    or text.starts_with("+  ")
    or text.starts_with("-  ")
    or (text.starts_with("+") and text.get(1) is some('a'..='z' | '#' | '/' | '{' | '}'))
}

fn is_statement(text: Str) -> Bool {
  has_operator = text.has('(') or text.has('=') or text.has('*') or text.starts_with("return")
  text.ends_with("\{")
    or text.starts_with("}")
    or (text.ends_with(";") and has_operator)
    or (starts_with_any(text, code_openers) and not reads_as_sentence(text))
}

// Prose that was wrapped before "struct" or "static" runs on for many words.
fn reads_as_sentence(text: Str) -> Bool {
  text.get(0) is some('a'..='z')
    and (text.count(" ") > 5 or text.ends_with(".") or text.ends_with("?"))
}

// As in "[  12.345678] BUG:" or "kfree+0x1c/0x90".
fn is_log_line(text: Str) -> Bool {
  has_time = text.strip_prefix("[") is some(rest)
    and rest.cut(']') is (time, some(_))
    and time.has('.')
    and time.trim().to_float() is not none
  has_time or (text.contains("+0x") and text.contains("/0x"))
}

fn is_diffstat(text: Str) -> Bool {
  text.starts_with(" ") and (text.contains(" | ") or text.contains(" changed, "))
}

pub fn is_list_item(text: Str) -> Bool {
  (first, some(rest)) = text.trim_start().cut(' ') else return false
  is_numbered = (first.ends_with(".") or first.ends_with(")"))
    and first.size <= 3
    and first.get(0) is some('1'..='9')
  (first is "-" | "*" | "•" or is_numbered) and not rest.starts_with(" ")
}

fn starts_with_any(text: Str, prefixes: [Text]) -> Bool {
  prefixes.any(prefix => text.starts_with(prefix))
}
