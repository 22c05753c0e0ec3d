// The list of what has been pasted, and the button that adds to it.
import icons { Icon }
import widgets/dialog
import ../desk/cast
import ../desk/inbox
import ./intake
import ./paste_form { PasteForm }

pub view PasteList() {
  <section aria-label="Pasted emails" tabindex="-1">
    <h2>"Pasted emails"</h2>
    <ul class="side-list pastes">
      for paste in inbox.pastes key paste.id { <PasteRow id={paste.id}/> }
    </ul>
  </section>
}

pub view AddButton() {
  var is_adding = false

  <button on.click={@is_adding = true}><Icon name={icons.plus}/>"Add a related email"</button>
  if @is_adding {
    // A stray click outside mustn't throw away what was pasted.
    <dialog.AlertDialog
      class="wide-dialog"
      aria-label="Another email"
      on.close={@is_adding = false}
    >
      <h2>"Another email from this thread"</h2>
      <p class="muted">
        "Other replies can fill in words that were trimmed, and names that were lost."
      </p>
      <PasteForm submit_label="Add" on.added={@is_adding = false}>
        <button type="button" class="ghost" on.click={@is_adding = false}>"Cancel"</button>
      </PasteForm>
    </dialog.AlertDialog>
  }
}

view PasteRow(id: Int) {
  first = inbox.thread.emails.find_where(email => email.paste == id) else return
  emails = inbox.thread.emails.filter(email => email.paste == id)
  depth = emails.flat_map(email => email.lines.map(line => line.depth)).max() else 0
  sender = cast.sender_of(first)
  title = if emails.size > 1 { "{sender} and {emails.size - 1} more" } else { sender }

  <li>
    <div>
      <span>{title}</span>
      <small>
        "{emails.sum(email => email.lines.size).with_noun("line", "lines")}, {depth} deep"
      </small>
    </div>
    <button
      class="ghost icon small"
      aria-label="Remove {title}"
      data-tip="Remove"
      on.click={intake.remove(id)}
    >
      <Icon name={icons.x}/>
    </button>
  </li>
}
