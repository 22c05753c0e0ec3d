// The screen on which a thread is read and answered.
import ../desk/inbox
import ./dialogue { Dialogue }
import ./paste_list { PasteList }

pub view Workspace() {
  live message_count = Set.of(inbox.thread.passages.map(passage => passage.message)).size

  <main class="workspace">
    <hgroup>
      <h1>{inbox.subject}</h1>
      <p class="summary">
        "{@message_count.with_noun("message", "messages")} found in "
        {inbox.thread.emails.size.with_noun("email", "emails")}
      </p>
    </hgroup>
    <div class="beside">
      <Dialogue/>
      <aside class="sidebar"><PasteList/></aside>
    </div>
  </main>
}
