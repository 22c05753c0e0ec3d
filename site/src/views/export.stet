// Buttons that take a text out of the page.
import browser
import icons { Icon }
import widgets/toasts
import ../desk/addressing
import ../desk/draft
import ../writing/eml

// `noun` says what the text is, as in "Copy the reply".
pub view ExportButtons(text: Str, noun: Str, is_primary: Bool = false) {
  <div class="row">
    <button class={if is_primary { "primary" } else { "ghost" }} on.click={copy_text(text)}>
      <Icon name={icons.clipboard}/>"Copy the {noun}"
    </button>
    <button
      class="ghost icon"
      aria-label="Download the {noun}"
      data-tip="Download as a text file"
      on.click={Files.download(File([text], "{noun}.txt"))}
    >
      <Icon name={icons.download}/>
    </button>
  </div>
}

pub view EmailButton() {
  live is_ready = addressing.header is some(header) and header.mistakes().is_empty()

  <button disabled={not @is_ready} on.click={download_email()}>
    <Icon name={icons.mail}/>"Download as email"
  </button>
}

fn download_email() {
  text = eml.write(addressing.header else return, draft.text, Clock.now()) else return
  Files.download(File([text], "reply.eml", type: "message/rfc822"))
}

action copy_text(text: Text) {
  skip if running

  if await Clipboard.write(text) {
    toasts.show("Copied.", kind: :success)
  } else {
    toasts.show("This browser wouldn't copy it. Download it instead.", kind: :error)
  }
}
