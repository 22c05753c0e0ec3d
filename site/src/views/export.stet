// Buttons that take a text out of the page.
import browser
import icons { Icon }
import widgets/toasts

// `noun` says what the text is, as in "Copy the reply".
pub view ExportButtons(text: Str, noun: Str, is_primary: Bool = false) {
  <div class="row">
    <button class={if is_primary { "primary" } else { "ghost" }} on.click={copy_text(text)}>
      <Icon name={icons.clipboard}/>"Copy the {noun}"
    </button>
    <button
      class="ghost icon"
      aria-label="Download the {noun}"
      data-tip="Download as a text file"
      on.click={Files.download(File([text], "{noun}.txt"))}
    >
      <Icon name={icons.download}/>
    </button>
  </div>
}

action copy_text(text: Text) {
  skip if running

  if await Clipboard.write(text) {
    toasts.show("Copied.", kind: :success)
  } else {
    toasts.show("This browser wouldn't copy it. Download it instead.", kind: :error)
  }
}
