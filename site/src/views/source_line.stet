// One line of an email as a stage sees it, with a menu for correcting it.
import widgets/menus
import ../desk/cast
import ../desk/inbox
import ../reading/email { Depth, FixedRole, LineFix }
import ../reading/line { Line }
import ../thread/stages { Stage }

pub view SourceLine(email: Int, at: Int, stage: Stage) {
  line = inbox.thread.emails.get(email)?.lines.get(at) else return
  trace = inbox.thread.traces[email][at]
  id = inbox.thread.emails[email].line_id(at)
  depth = stage.depth_of(line)
  voices = inbox.thread.voices_around(email, at)
  is_named = stage.has_reached(:attributions)

  <div
    class="line voice-{if is_named { color_at(voices, depth) } else { 0 }}"
    class.found={stage.finds(line, trace)}
    class.attribution={is_named and line.role == :attribution}
    class.dropped={stage.has_reached(:signatures) and line.role is :signature | :snip}
    class.repeat={stage == :repeats and trace.is_repeat}
  >
    <span class="number">"{at + 1}"</span>
    for level in 1..=depth {
      <span class="rail voice-{if is_named { color_at(voices, level) } else { 0 }}"></span>
    }
    if line.role == :blank {
      if stage == :pasted { <span class="text">{line.marker}</span> }
    } else {
      <menus.Menu id="line-{at}" class="plain text" popup_label="Correct line {at + 1}">
        view label() {
          if stage == :pasted { {line.raw()} } else { {line.text} }
        }
        <Corrections line={line} id={id} voices={voices}/>
      </menus.Menu>
    }
    if inbox.is_fixed(id) { <span class="badge primary">"corrected"</span> }
  </div>
}

fn color_at(voices: [Int], depth: Int) -> Int {
  cast.color_of(cast.speakers[voices.get(depth) else return 0].name)
}

table role_label(role: FixedRole) -> Str {
  :prose   => "It's prose"
  :code    => "It's code"
  :removed => "Leave it out"
}

view Corrections(line: Line, id: email.LineId, voices: [Int]) {
  live role = FixedRole.of(line.role)

  fn correct(depth: Int, new_role: FixedRole) {
    inbox.fix(LineFix { at: id, depth: Depth.of(depth) else return, role: new_role })
  }

  for choice in FixedRole.all {
    <menus.RadioItem
      checked={choice == @role}
      on.click={if choice != @role { correct(line.depth, choice) }}
    >
      {role_label(choice)}
    </menus.RadioItem>
  }
  if line.is_speech() {
    <menus.Submenu>
      view label() { "Give it to" }
      for depth, message in voices key depth {
        <menus.RadioItem checked={depth == line.depth} on.click={correct(depth, @role)}>
          "{cast.speakers[message].label()} (layer {depth})"
        </menus.RadioItem>
      }
    </menus.Submenu>
  }
  if inbox.is_fixed(id) {
    <menus.MenuItem on.click={inbox.unfix(id)}>"Undo my correction"</menus.MenuItem>
  }
}
