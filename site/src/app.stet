// The page's frame. It shows the welcome until there's an email, and then the workspace.
import icons { Icon }
import uploads
import widgets/dialog
import widgets/toasts
import widgets/tooltips
import ./desk/inbox
import ./views/intake
import ./views/welcome { Welcome }
import ./views/workspace { Workspace }

view Page() {
  <div
    on.paste={
      if not event.in_text_field and not event.text.is_blank() { intake.add_or_explain(event.text) }
    }
  >
    <uploads.DropZone class="page" on.files={for file in value { intake.open_file(file) }}>
      <header class="top-bar">
        <span class="brand"><Icon name={icons.messages_square}/>"Quoted Email Untangler"</span>
        if not inbox.pastes.is_empty() {
          <button class="ghost" on.click={intake.start_over()}>"Start over"</button>
        }
      </header>
      if inbox.pastes.is_empty() { <Welcome/> } else { <Workspace/> }
    </uploads.DropZone>
    <dialog.ConfirmDialog/>
    <toasts.ToastList/>
    <tooltips.Tooltips/>
  </div>
}
