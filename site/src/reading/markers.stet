// The first stage, which tells each line's quote markers from its text.
import ./line { Line }

pub fn read(body: Str) -> List<Line> {
  claim result.size == body.lines().size
  claim every i, line in result { line.marker + line.text == body.lines()[i] }
  claim every line in result { not line.is_patch }

  raw_lines = body.lines()
  guesses = raw_lines.map(raw => Line(raw))
  limits = depth_limits(guesses)
  unpadded = unpadded_depths(guesses)
  List.filled_by(raw_lines.size, i => {
    Line(raw_lines[i], max_depth: limits[i], is_padded: not unpadded.has(guesses[i].depth))
  })
}

// Some programs quote with a bare ">". At their depths, a space after the sign is the writer's own.
fn unpadded_depths(lines: [Line]) -> Set<Int> {
  var balance = Map<Int, Int>()
  for line in lines {
    if line.depth == 0 or line.role == :blank or line.text.starts_with("\t") { continue }
    balance.get_or_insert(line.depth, 0) += if line.marker.ends_with(" ") { -1 } else { 1 }
  }

  Set.of(balance.keys().filter(depth => (balance.get(depth) else 0) > 0))
}

// Code can begin with ">" too. This says, for each line, how many of its signs may be markers.
fn depth_limits(lines: [Line]) -> List<Int> {
  var limits = lines.map(line => Int(line.marker.count(">")))
  var at = 0
  while at < lines.size {
    end = fence_end(lines, at) else at
    for inside in at + 1..end { limits[inside] = lines[at].depth }
    if lines[at].text.starts_with("@@ -") { limit_hunk(edit limits, lines, at) }
    at = end + 1
  }

  limits
}

// Finds the line that closes a fence of backticks, if one opens at `start`.
pub fn fence_end(lines: [Line], start: Int) -> Int? {
  if not is_fence(lines[start]) { return none }
  for at in start + 1..lines.size {
    if lines[at].depth < lines[start].depth { break }
    if lines[at].depth == lines[start].depth and is_fence(lines[at]) { return at }
  }

  none
}

fn is_fence(line: Line) -> Bool { line.text.trim_start().starts_with("```") }

// In a patch, a sign that follows the space of a context line is part of the file.
fn limit_hunk(edit limits: [Int], lines: [Line], header: Int) {
  context = "{lines[header].marker} "
  for at in header + 1..lines.size {
    if lines[at].marker.starts_with(context) {
      limits[at] = lines[header].depth
    } else if lines[at].marker != lines[header].marker or lines[at].text.starts_with("@@ -") {
      return
    } else if lines[at].text.get(0) is not some('+' | '-' | ' ') {
      return
    }
  }
}
