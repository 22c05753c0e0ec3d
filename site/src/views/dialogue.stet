// The untangled conversation, with a card for each exchange.
import icons { Icon }
import ../desk/cast
import ../desk/draft
import ../desk/inbox
import ../thread/conversation { Turn }
import ../writing/blocks { excerpt }
import ./inspector
import ./speaker_dialog { ask_about, reason }
import ./speech { Face, Speech }

const max_indent = 6

pub view Dialogue() {
  live answered = Set.of(inbox.thread.passages.filter_map(passage => {
    if passage.link is :answers(target) { target } else { none }
  }))

  <div class="exchanges">
    if inbox.turns.is_empty() {
      <p class="empty">"Every line has been left out. You can bring some back under Stages."</p>
    }
    for i, exchange in conversation.exchanges(inbox.turns) key i {
      <section class="exchange" aria-label="Exchange {i + 1}">
        for at, turn in exchange key turn.passage {
          <TurnView
            turn={turn}
            is_answered={@answered.has(turn.passage)}
            leads_on={exchange.get(at + 1)?.under == turn.passage}
          />
        }
        if exchange.size > 1 {
          <PickAll passages={exchange.map(turn => turn.passage)} number={i + 1}/>
        }
      </section>
    }
  </div>
}

view PickAll(passages: [Int], number: Int) {
  live is_quoted = passages.all(passage => draft.ticked.has(passage))
  live label = if @is_quoted { "Leave out" } else { "Quote" }

  <footer>
    <button
      class="ghost small"
      aria-label="{@label} exchange {number}"
      on.click={draft.set_quoted(passages, not @is_quoted)}
    >
      "{@label} this exchange"
    </button>
  </footer>
}

// `leads_on` says that the next turn responds to this one.
view TurnView(turn: Turn, is_answered: Bool, leads_on: Bool) {
  passage = inbox.thread.passages.get(turn.passage) else return
  speaker = cast.speaker_of(turn.passage)

  <article
    id="passage-{turn.passage}"
    class="turn voice-{cast.color_of(speaker.name)} indent-{min(turn.level, max_indent)}"
    class.picked={draft.ticked.has(turn.passage)}
    class.leads-on={leads_on}
    tabindex="-1"
  >
    <Face name={speaker.name}/>
    <header>
      <button
        class="plain speaker"
        class.doubtful={speaker.basis.is_doubtful}
        data-tip="{reason(turn.passage)} Click to change it."
        on.click={ask_about(turn.passage)}
      >
        {speaker.label()}
      </button>
      if turn.under is some(under) {
        <button class="link relation" on.click={show(under)}>
          "{turn.relation(inbox.thread)} {cast.speaker_of(under).label()}"
        </button>
      }
      if inbox.thread.message_of(turn.passage).stamp is some(stamp) {
        <span class="when wide-only">{stamp.label()}</span>
      }
      if passage.times_quoted > 1 { <span class="badge">"quoted {passage.times_quoted}×"</span> }
    </header>
    <Tools passage={turn.passage} start={excerpt(passage.words, 5)}/>
    <Speech words={passage.words} is_answered={is_answered}/>
  </article>
}

// `start` has the passage's first words, which tell its controls from the others'.
view Tools(passage: Int, start: Str) {
  <div class="tools">
    <button
      class="ghost icon small to-source"
      aria-label="Find in the email: {start}"
      data-tip="Find it in the email"
      on.click={inspector.show_source(passage)}
    >
      <Icon name={icons.text_search}/>
    </button>
    <label class="pick">
      <input
        type="checkbox"
        aria-label="Quote: {start}"
        checked={draft.ticked.has(passage)}
        on.change={draft.set_quoted([passage], checked)}
      />
      <span class="wide-only">"Quote"</span>
    </label>
  </div>
}

fn show(passage: Int) {
  Window.scroll_into_view("passage-{passage}")
  Window.focus("passage-{passage}")
}
