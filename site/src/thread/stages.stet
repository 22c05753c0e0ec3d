// Describes what each stage did to an email, so that the reader can check it.
import ../reading/line { Line }
import ./traces { Trace }

pub table Stage | title: Str      | description: Str {
  pasted        | "As pasted"     | "The email's body, before anything is done to it."
  markers       | "Quote markers" | "Each > is a layer, however it's spaced. A sign that belongs to code stays where it is."
  attributions  | "Attributions"  | "Lines such as “On Tuesday, Ngozi wrote:” say whose each layer is."
  rewrapping    | "Rewrapping"    | "Words that a mail program pushed onto a shallower line go back to their speaker."
  signatures    | "Signatures"    | "Signatures, sign-offs, footers and marks such as [...] are left out."
  code          | "Code"          | "Patches, logs and diagrams keep their spacing. Other lines are joined into paragraphs."
  repeats       | "Repeats"       | "A line that another copy already has is shown only once, from the best copy."
}

pub fn Stage.has_reached(self, other: Stage) -> Bool { Int(self) >= Int(other) }

// Whether this stage found something on a line.
pub fn Stage.finds(self, line: Line, trace: Trace) -> Bool {
  match self {
    :pasted | :markers => false
    :attributions => line.role == :attribution
    :rewrapping => line.damage is not none
    :signatures => line.role is :signature | :snip
    :code => line.role == :code
    :repeats => trace.is_repeat
  }
}

// A line's depth as it stands after this stage.
pub fn Stage.depth_of(self, line: Line) -> Int {
  settled_by: Stage = if line.damage is none { :attributions } else { :rewrapping }
  if self == :pasted {
    0
  } else if @has_reached(settled_by) {
    line.depth
  } else {
    line.marked_depth
  }
}

pub fn Stage.tally(self, lines: [Line], traces: [Trace]) -> Text {
  found =
    List.filled_by(lines.size, at => @finds(lines[at], traces[at])).count(is_found => is_found)
  match self {
    :pasted => lines.size.with_noun("line", "lines")
    :markers => Int(lines.map(line => line.marked_depth).max() else 0).with_noun("layer", "layers")
    :attributions => "{lines.count(line => line.credit is not none)} found"
    :rewrapping => "{found.with_noun("line", "lines")} repaired"
    :signatures => "{found.with_noun("line", "lines")} left out"
    :code => "{found.with_noun("line", "lines")} kept exactly"
    :repeats => "{found.with_noun("line", "lines")} folded"
  }
}
