// The dialog in which the reader says who wrote a message.
import widgets/combobox
import widgets/dialog
import ../desk/cast
import ../desk/inbox
import ../thread/anchors
import ../thread/thread { Anchor }
import ../writing/blocks { excerpt }
import ./speech { Face }

// An anchor still finds its passage if another tab changes the thread meanwhile.
var asking: Anchor? = none

pub fn ask_about(passage: Int) { @asking = inbox.thread.passages[passage].anchor }

pub view SpeakerDialog() {
  if @asking is some(anchor) and anchors.find_passage(inbox.thread, anchor) is some(passage) {
    <Question passage={passage}/>
  }
}

view Question(passage: Int) {
  var typed = ""
  live scope = if inbox.thread.message_of(passage).host is none {
    "the whole message"
  } else {
    "just this quotation"
  }

  fn answer(name: Text?) {
    cast.correct(passage, name)
    @asking = none
  }

  <dialog.Dialog aria-label="Who wrote this?" on.close={@asking = none}>
    <h2>"Who wrote this?"</h2>
    <blockquote class="speech">{excerpt(inbox.thread.passages[passage].words, 30)}</blockquote>
    <p class="muted reason">"{reason(passage)} Your choice covers {@scope}."</p>
    <combobox.Combobox
      class="name-field"
      aria-label="Name"
      placeholder="Choose someone, or type a name"
      autofocus
      mode={:always_open}
      text={@typed}
      options={cast.suggestions(passage, @typed)}
      on.input={@typed = value}
      on.pick={answer(value)}
    >
      view row(name) {
        <span class="choice voice-{cast.color_of(name)}">
          <Face name={name}/><span>{name}</span>
        </span>
      }
    </combobox.Combobox>
    <footer>
      if cast.speaker_of(passage).basis == :ruled {
        <button
          class="ghost"
          on.click={
            cast.withdraw(passage)
            @asking = none
          }
        >
          "Go by the emails"
        </button>
      }
      <button on.click={answer(none)}>"Mark as unattributed"</button>
      <button class="ghost" on.click={@asking = none}>"Cancel"</button>
    </footer>
  </dialog.Dialog>
}

// Says what the name on a passage rests on.
pub fn reason(passage: Int) -> Text {
  message = inbox.thread.message_of(passage)
  match cast.speaker_of(passage).basis {
    :ruled => "You decided this."
    :header => "The name is from the email's own header."
    :attribution => "The name is from an attribution line."
    :unmarked => "No quote marker shows that these words were quoted."
    :opening =>
      "The email opens with an attribution and has no markers, so this may be a quotation."
    :colon => "It's quoted under a line that ends in a colon, so it may be from somewhere else."
    :rivals => "It has no attribution of its own, and more than one person is quoted above it."
    :signature => "Only a signature suggests this name."
    :disputed => "The emails disagree: {message.evidence.credited.join(" or ")}."
    :unknown => match message.source {
      :pasted => "It was pasted without its header."
      :quoted => "No attribution line says whose it is."
      :cited => "It's cited from outside the thread."
      :altered => "A fuller copy of the quoted message doesn't have these words."
    }
  }
}
