// The tab that shows an email stage by stage.
import widgets/tabs
import ../desk/cast
import ../desk/inbox
import ../thread/stages { Stage }
import ./screens
import ./source_line { SourceLine }

var stage = Stage.pasted
var chosen_email = 0

// Goes to the line from which a passage's first word is shown.
pub action show_source(passage: Int) {
  restart if running

  at = copy inbox.thread.passages[passage].words[0].spot.line
  @chosen_email = inbox.thread.email_of(at) else return
  @stage = :repeats
  screens.go_to(:stages)
  await next_draw()
  Window.scroll_to_row("source", "{at.line}", -160.0)
  await next_draw()
  Window.focus("line-{at.line}")
}

pub view Inspector() {
  // The chosen email may have been removed.
  live number = if @chosen_email < inbox.thread.emails.size { @chosen_email } else { 0 }

  email = inbox.thread.emails.get(@number) else return
  traces = inbox.thread.traces[@number]

  <div class="inspector">
    <div class="controls">
      if inbox.thread.emails.size > 1 { <EmailChoice number={@number}/> }
      <tabs.Tabs
        id="stages"
        class="stages"
        aria-label="Stages"
        is_vertical
        items={Stage.all}
        selected={@stage}
        on.select={@stage = value}
      >
        view label(each) {
          <span class="step" aria-hidden="true">
            if each != :pasted { "{Int(each)}" }
          </span>
          <span class="title">{each.title}</span>
          <small class="tally">{each.tally(email.lines, traces)}</small>
        }
      </tabs.Tabs>
    </div>
    <tabs.Panel id="stages" class="sheet">
      <p class="description">
        {@stage.description} " " <span class="muted">"Click a line to correct it."</span>
      </p>
      <div id="source" class="source" key={@number}>
        for at in 0..email.lines.size row_height 22 {
          <SourceLine email={@number} at={at} stage={@stage}/>
        }
      </div>
    </tabs.Panel>
  </div>
}

view EmailChoice(number: Int) {
  <select aria-label="Email to inspect" value={number} on.change={@chosen_email = value}>
    for at in 0..inbox.thread.emails.size {
      <option value="{at}">"{at + 1}. {cast.sender_of(at)}"</option>
    }
  </select>
}
