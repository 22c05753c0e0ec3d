// Marks the lines that are surely a patch's as code. It runs before the stages that set lines
// aside, since a patch can hold anything that they look for. The fifth stage finds the other code.
import ./cut_marks { opens_like_cut }
import ./dividers { is_git_line }
import ./fields { could_be_in_header }
import ./line { Line }

pub const patch_headers: List<Text> = [
  "index ", "new file ", "deleted file ", "rename ", "similarity ", "\\ No ",
]

// Prose could begin like this too, so these count only directly under a line of a patch.
const rarer_headers: List<Text> = ["old mode ", "new mode ", "copy ", "Binary files ", "====="]

// How many more lines of the file a hunk has, from before the change and from after it.
data Hunk { before: Int, after: Int }

pub fn mark(edit lines: [Line]) {
  claim are_marked(old lines, lines)

  mark_diffs(edit lines)
  mark_git_headers(edit lines)
}

// Each line has the text that it had, and is either code of a patch or what it was before.
spec fn are_marked(before: [Line], after: [Line]) -> Bool {
  after.size == before.size and every at, line in after {
    (line.marker, line.text) == (before[at].marker, before[at].text)
      and ((line.is_patch and line.role == :code)
        or (line.is_patch, line.role) == (before[at].is_patch, before[at].role))
  }
}

// A header runs from git's line to the next blank one at its depth.
fn mark_git_headers(edit lines: [Line]) {
  claim are_marked(old lines, lines)

  var header_depths = Set<Int>()
  for at in 0..lines.size {
    if is_git_line(lines[at].text) {
      // Quoted with a bare ">", this line looks as if an mbox had escaped it.
      if lines.get(at + 1)?.marker == lines[at].marker { lines[at].depth = lines[at + 1].depth }
      header_depths.add(lines[at].depth)
      lines[at].mark_as_patch()
    } else if lines[at].role == :blank {
      header_depths.swap_remove(lines[at].depth)
    } else if header_depths.has(lines[at].depth) and could_be_in_header(lines[at].text) {
      lines[at].mark_as_patch()
    }
  }
}

// A reviewer's remarks interrupt a hunk, so each depth remembers its own.
fn mark_diffs(edit lines: [Line]) {
  claim are_marked(old lines, lines)

  var hunks = Map<Int, Hunk>()
  for at in 0..lines.size {
    (text, depth) = (lines[at].text, lines[at].depth)
    hunk = hunks.get(depth) else Hunk { before: 0, after: 0 }
    if lines[at].role == :blank {
      // Mail programs strip the space from an empty line of context.
      is_context = neighbor(lines, at, -1) is not none and neighbor(lines, at, 1) is not none
      if is_context { hunks[depth] = hunk.past(" ") }
    } else if opens_patch(lines, at) or continues_patch(lines, at, hunk) {
      hunks[depth] = read_hunk(text) else hunk.past(text)
      lines[at].mark_as_patch()
    } else if not opens_like_cut(text) {
      hunks.swap_remove(depth)
    }
  }
}

fn opens_patch(lines: [Line], at: Int) -> Bool {
  (text, next) = (lines[at].text, neighbor(lines, at, 1)?.text else "")
  text.starts_with("diff -")
    or text.starts_with("@@ -")
    or (text.starts_with("--- ") and next.starts_with("+++ "))
    or (text.starts_with("Index: ") and next.starts_with("====="))
}

fn continues_patch(lines: [Line], at: Int, hunk: Hunk) -> Bool {
  text = lines[at].text
  if is_dashes(text) { return removes_dash(lines, at, hunk) }
  if neighbor(lines, at, -1)?.role is some(:code) { return could_follow_patch(text) }
  is_hunk_line(text) and hunk.past(text).before >= 0 and hunk.past(text).after >= 0
}

fn could_follow_patch(text: Str) -> Bool {
  is_hunk_line(text) or (patch_headers + rarer_headers).any(header => text.starts_with(header))
}

// Two dashes either remove a dash or open a signature. The hunk's counts can't settle it alone,
// since quoters cut out lines, and the hunk's header too.
fn removes_dash(lines: [Line], at: Int, hunk: Hunk) -> Bool {
  (above, below) = (neighbor(lines, at, -1)?.text else "", neighbor(lines, at, 1)?.text else "")
  if hunk.before <= 0 {
    is_among_changes = [above, below].all(text => is_hunk_line(text) and not is_dashes(text))
      and [above, below].any(text => text.get(0) is some('+' | '-'))
    return lines[at].text == "--" and is_among_changes
  }

  if hunk == (Hunk { before: 1, after: 0 }) { return not is_version(below) }
  below.is_blank()
    or could_follow_patch(below)
    or opens_like_cut(below)
    or opens_patch(lines, at + 1)
}

// Reads "@@ -212,7 +212,9 @@". A count of one is left out.
fn read_hunk(text: Str) -> Hunk? {
  ["@@", before, after, ..] = text.words().list() else return none
  Hunk { before: try read_count(before), after: try read_count(after) }
}

fn read_count(range: Str) -> Int? { Int(try u32.of(try (range.cut(',').1 else "1").to_int())) }

fn Hunk.past(self, text: Str) -> Hunk {
  match text.get(0) {
    some('-') => Hunk { ..self, before: @before - 1 }
    some('+') => Hunk { ..self, after: @after - 1 }
    some(' ' | '\t') => Hunk { before: @before - 1, after: @after - 1 }
    else => self
  }
}

// Returns the line directly above or below this one, if it's at the same depth.
fn neighbor(lines: [Line], at: Int, offset: Int) -> read Line? {
  other = try lines.get(at + offset)
  if other.depth == lines[at].depth { other } else { none }
}

pub fn is_hunk_line(text: Str) -> Bool { text.get(0) is some('+' | '-' | ' ' | '\t') }

pub fn is_dashes(text: Str) -> Bool { text.trim_end() == "--" or text == "--\u{a0}" }

// As in "2.43.0" or "2.39.5 (Apple Git-154)", which git puts below a patch.
pub fn is_version(text: Str) -> Bool {
  [major, minor, _, ..] = text.split('.').list() else return false
  major.parse_digits(10) is not none and minor.parse_digits(10) is not none
}
