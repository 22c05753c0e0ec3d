// The screen on which a thread is read and answered.
import ../desk/cast
import ../desk/inbox
import ./dialogue { Dialogue }
import ./paste_list { PasteList }
import ./people { Doubts, People }
import ./speaker_dialog { SpeakerDialog }

pub view Workspace() {
  <main class="workspace">
    <hgroup>
      <h1>{inbox.subject}</h1>
      <p class="summary">
        "{cast.openings.size.with_noun("message", "messages")} found in "
        {inbox.thread.emails.size.with_noun("email", "emails")}
      </p>
    </hgroup>
    <div class="beside">
      <Dialogue/>
      <aside class="sidebar"><Doubts/><People/><PasteList/></aside>
    </div>
    <SpeakerDialog/>
  </main>
}
