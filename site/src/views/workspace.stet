// The screen on which a thread is read and answered.
import widgets/tabs
import ../desk/cast
import ../desk/draft
import ../desk/inbox
import ../writing/transcript
import ./composer { Composer, Tray }
import ./dialogue { Dialogue }
import ./export { ExportButtons }
import ./inspector { Inspector }
import ./paste_list { AddButton, PasteList }
import ./people { Doubts, People }
import ./screens { Screen }
import ./speaker_dialog { SpeakerDialog }

pub view Workspace() {
  task start_at_conversation { screens.go_to(:conversation) }

  <main class="workspace">
    <header>
      <hgroup>
        <h1 id="subject">{inbox.subject}</h1>
        <p class="summary">
          "{cast.openings.size.with_noun("message", "messages")} found in "
          {inbox.thread.emails.size.with_noun("email", "emails")}
        </p>
      </hgroup>
      <AddButton/>
    </header>
    <div class="tab-bar">
      <tabs.Tabs
        id="screens"
        aria-label="Views"
        items={Screen.all}
        selected={screens.current}
        on.select={screens.go_to(value)}
      >
        view label(screen) {
          {screen.label}
          if screen == :reply and not draft.quotes.is_empty() { " ({draft.quotes.size})" }
        }
      </tabs.Tabs>
    </div>
    <tabs.Panel id="screens">
      match screens.current {
        :conversation => <Reading/>
        :stages => <Inspector/>
        :reply => <Composer/>
      }
    </tabs.Panel>
    <SpeakerDialog/>
  </main>
}

view Reading() {
  <div class="beside">
    <div class="reading">
      <div class="toolbar">
        <p class="muted"><mark>"Marked words"</mark> " are what an answer was written under."</p>
        <ExportButtons
          text={transcript.write(inbox.thread, cast.speakers, inbox.turns)}
          noun="conversation"
        />
      </div>
      <Dialogue/>
      <Tray/>
    </div>
    <aside class="sidebar"><Doubts/><People/><PasteList/></aside>
  </div>
}
