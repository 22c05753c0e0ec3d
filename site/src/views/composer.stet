// The tab in which the reader answers the passages that she picked.
import icons { Icon }
import ../desk/cast
import ../desk/draft
import ../desk/inbox
import ../writing/blocks { excerpt }
import ../writing/wrapping { default_width }
import ./export { EmailButton, ExportButtons }
import ./header_form { HeaderForm }
import ./screens
import ./speech { Face }
import ./trimmer { Trimmer }

pub view Composer() {
  if draft.quotes.is_empty() {
    <div class="empty">
      <Icon name={icons.reply}/>
      <h2>"Nothing is quoted yet"</h2>
      <p>"Tick the passages that you want to answer. The reply quotes those, and nothing else."</p>
      <button on.click={screens.go_to(:conversation)}>"Pick passages"</button>
    </div>
  } else {
    <div class="composer">
      <HeaderForm/>
      <section class="quotes" aria-label="Your answers" tabindex="-1">
        <textarea
          aria-label="Opening words"
          placeholder="Opening words…"
          rows="1"
          value={draft.frame.opening}
          on.input={draft.set_opening(value)}
        ></textarea>
        <p class="hint">
          "Untick a sentence or a line to leave it out."
          <span class="wide-only">" Escape skips to the answer below."</span>
        </p>
        for quote in draft.quotes key quote.passage { <Answer passage={quote.passage}/> }
        <textarea
          aria-label="Closing words"
          placeholder="Closing words…"
          rows="1"
          value={draft.frame.closing}
          on.input={draft.set_closing(value)}
        ></textarea>
      </section>
      <section class="preview" aria-label="The reply as plain text">
        <header>
          <h2>"As it will be sent"</h2>
          <EmailButton/>
          <ExportButtons text={draft.text} noun="reply" is_primary/>
        </header>
        <WidthField/>
        <pre tabindex="0">
          for i, line in draft.text.lines() key i {
            <span class.quoted={line.starts_with(">")}>"{line}\n"</span>
          }
        </pre>
      </section>
    </div>
  }
}

view WidthField() {
  <div class="width">
    <label for="wrap-at">"Wrap at"</label>
    <input
      id="wrap-at"
      inputmode="numeric"
      autocomplete="off"
      aria-invalid={draft.wrap_at.is_mistake}
      aria-describedby="wrap-notes"
      value={draft.typed_width}
      on.input={draft.set_width(value)}
    />
    <div id="wrap-notes" role="status">
      if draft.wrap_at.is_mistake {
        <p class="danger">"Give a whole number from 50 to 120. Until then it's {default_width}."</p>
      }
      if draft.long_lines > 0 {
        <p class="warning">
          "{draft.long_lines.with_noun("line is", "lines are")} over the width."
        </p>
      }
    </div>
  </div>
}

view Answer(passage: Int) {
  words = inbox.thread.passages.get(passage)?.words else return
  speaker = cast.speaker_of(passage)

  <article class="turn voice-{cast.color_of(speaker.name)}">
    <Face name={speaker.name}/>
    <header>
      <strong class="speaker">{speaker.label()}</strong>
      <button
        class="ghost icon small"
        aria-label="Leave out: {excerpt(words, 5)}"
        data-tip="Leave out"
        on.click={draft.set_quoted([passage], false)}
      >
        <Icon name={icons.x}/>
      </button>
    </header>
    <div>
      <Trimmer passage={passage} words={words}/>
      <textarea
        id="answer-{passage}"
        aria-label="Answer: {excerpt(words, 5)}"
        placeholder="Answer here…"
        rows="1"
        value={draft.choices.get(passage)?.answer else ""}
        on.input={draft.set_answer(passage, value)}
      ></textarea>
    </div>
  </article>
}

// This floats over the conversation while something is picked.
pub view Tray() {
  if not draft.quotes.is_empty() {
    <div class="tray">
      <span role="status">"{draft.quotes.size.with_noun("passage", "passages")} picked"</span>
      <button class="ghost" on.click={draft.set_quoted(draft.ticked.keys(), false)}>"Clear"</button>
      <button class="primary" on.click={screens.go_to(:reply)}>
        <Icon name={icons.reply}/>"Write the reply"
      </button>
    </div>
  }
}
