// The first screen, which shows what the page does and asks for an email.
import icons { Icon }
import ../desk/inbox
import ../example/example
import ./paste_form { PasteForm }
import ./speech { Face }

const tangle = """
  From: Priya

  Ngozi wrote:
  > Tomas wrote:
  > > Ngozi wrote:
  > > > This drops the lock from
  > > > the lookup path.
  > > What keeps the entry alive?
  > It's freed under RCU.
  > --
  > Example Labs
  Its page isn't.
  """

pub view Welcome() {
  <main class="welcome">
    <hgroup>
      <h1>"Ten layers of " <span class="signs">"> > >"</span> ", one readable conversation"</h1>
      <p>
        "Paste a deeply quoted email and any related replies. See who said what, with each answer "
        "under the sentence it responds to. Nothing leaves your browser."
      </p>
    </hgroup>
    <PasteForm submit_label="Untangle" on.added={}>
      <button type="button" on.click={load_example()}>"Try an example"</button>
    </PasteForm>
    <BeforeAndAfter/>
  </main>
}

fn load_example() {
  for text in example.pastes() {
    inbox.add(text) catch _ { continue }
  }
}

view BeforeAndAfter() {
  <figure class="demo" aria-label="A quoted email, and the conversation that's in it">
    <pre>{tangle}</pre>
    <Icon name={icons.arrow_right}/>
    <div>
      <DemoTurn name="Ngozi" color={1} words="This drops the lock from the lookup path."/>
      <DemoTurn name="Tomas" color={2} words="What keeps the entry alive?"/>
      <DemoTurn name="Ngozi" color={1} words="It's freed under RCU."/>
      <DemoTurn name="Priya" color={3} words="Its page isn't." is_last/>
    </div>
  </figure>
}

view DemoTurn(name: Text, color: Int, words: Str, is_last: Bool = false) {
  <div class="turn voice-{color}" class.leads-on={not is_last}>
    <Face name={name}/>
    <header><strong class="speaker">{name}</strong></header>
    <p class="speech">{words}</p>
  </div>
}
