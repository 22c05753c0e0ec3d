// The page's frame. It shows the welcome until there's an email, and then the workspace.
import icons { Icon }
import ./desk/inbox
import ./views/dialogue { Dialogue }
import ./views/welcome { Welcome }

view Page() {
  <div class="page">
    <header class="top-bar">
      <span class="brand"><Icon name={icons.messages_square}/>"Quoted Email Untangler"</span>
    </header>
    if inbox.pastes.is_empty() { <Welcome/> } else { <main class="workspace"><Dialogue/></main> }
  </div>
}
