// The sidebar's lists of who is in the thread, and whose names are in doubt.
import icons { Icon }
import ../desk/cast
import ../desk/inbox
import ../writing/blocks { excerpt }
import ./speaker_dialog { ask_about, reason }
import ./speech { Face }

pub view Doubts() {
  <section class="doubts" aria-label="Doubtful speakers" tabindex="-1">
    if cast.doubtful.is_empty() {
      <p class="settled"><Icon name={icons.circle_check}/>"No speakers are in doubt."</p>
    } else {
      <h2>"{cast.doubtful.size.with_noun("speaker", "speakers")} to check"</h2>
      <ul class="side-list">
        for passage in cast.doubtful { <li><Doubt passage={passage}/></li> }
      </ul>
    }
  </section>
}

view Doubt(passage: Int) {
  words = inbox.thread.passages.get(passage)?.words else return

  <button class="plain doubt" on.click={ask_about(passage)}>
    <strong>{cast.speaker_of(passage).label()}</strong>
    <q>{excerpt(words, 6)}</q>
    <small>{reason(passage)}</small>
  </button>
}

data Share { name: Text?, messages: Int, words: Int }

pub view People() {
  live shares = count_shares()
  live most_words = @shares.first()?.words else 1

  <section aria-label="People">
    <h2>"People"</h2>
    <ul class="side-list people">
      for i, share in @shares key i {
        <li class="voice-{cast.color_of(share.name)}">
          <Face name={share.name}/>
          <div>
            <span class="name">{share.name else "Unattributed"}</span>
            <span class="bar" style.width="{max(share.words * 100 / @most_words, 2)}%"></span>
          </div>
          <small>{share.messages.with_noun("message", "messages")}</small>
        </li>
      }
    </ul>
  </section>
}

// The people who said the most come first.
fn count_shares() -> List<Share> {
  var shares = Map<Text?, Share>()
  openings = Set.of(cast.openings)
  for at, passage in inbox.thread.passages {
    name = cast.speaker_of(at).name
    edit share = shares.get_or_insert(name, Share { name, messages: 0, words: 0 })
    share.words += passage.words.size
    if openings.has(at) { share.messages += 1 }
  }

  shares.values().sorted_by(share => -share.words)
}
