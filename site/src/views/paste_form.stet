// The form into which emails are pasted.
import icons { Icon }
import uploads
import ../desk/inbox
import ./intake

// `children` are more buttons, which go beside the one that submits.
pub view PasteForm(submit_label: Str, children: view(), on.added) {
  var text = ""
  var problem: inbox.Refusal? = none

  fn submit() {
    inbox.add(@text) catch refusal {
      @problem = refusal
      return
    }

    on.added()
  }

  <form class="paste-form" on.submit={submit()}>
    <textarea
      aria-label="Email"
      placeholder="Paste an email here, with its header if you have it.\nSeveral at once are fine."
      spellcheck="false"
      wrap="off"
      autofocus
      value={edit @text}
      on.input={@problem = none}
    ></textarea>
    if @problem is some(refusal) { <p class="alert danger" role="alert">{refusal.message}</p> }
    <footer>
      <uploads.FileButton
        class="ghost open"
        accept=".eml,.mbox,.mbx,.txt,.patch"
        on.files={for file in value { intake.open_file(file) }}
      >
        <Icon name={icons.folder_open}/>
        "Open .eml or mbox"
      </uploads.FileButton>
      children()
      <button class="primary">{submit_label}</button>
    </footer>
  </form>
}
