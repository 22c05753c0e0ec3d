// The reply's header, with what the reader can change in it.
import widgets/combobox { Option }
import ../desk/addressing
import ../desk/cast
import ../desk/inbox
import ../reading/mailbox { Mailbox }
import ../writing/header as headers { Header }

pub view HeaderForm() {
  header = addressing.header else return

  <section class="header-form" aria-label="The reply's header">
    <label for="replied-to">"Replying to"</label>
    <EmailChoice/>
    <label for="my-name">"From"</label>
    <div class="me">
      <input
        id="my-name"
        aria-label="Your name"
        placeholder="Your name"
        autocomplete="name"
        value={addressing.me.name}
        on.input={addressing.set_name(value)}
      />
      <input
        aria-label="Your address"
        placeholder="Your address"
        autocomplete="email"
        inputmode="email"
        value={addressing.me.address}
        on.input={addressing.set_address(value)}
      />
    </div>
    <Recipients
      id="to"
      label="To"
      entries={header.to}
      on.change={addressing.set_entries(:to, value)}
    />
    <Recipients
      id="cc"
      label="Cc"
      entries={header.cc}
      on.change={addressing.set_entries(:cc, value)}
    />
    <label for="reply-subject">"Subject"</label>
    <input
      id="reply-subject"
      value={addressing.edits.subject else header.subject}
      on.input={addressing.set_subject(value)}
    />
    if header.in_reply_to is some(id) {
      <dl class="ids">
        <dt>"In-Reply-To"</dt>
        <dd>"<{id}>"</dd>
        <dt>"References"</dt>
        <dd>{header.references.map(each => "<{each}>").join(" ")}</dd>
      </dl>
    }
    <Problems header={header}/>
  </section>
}

view EmailChoice() {
  <select
    id="replied-to"
    aria-label="Replying to"
    value={"{addressing.chosen else -1}"}
    on.change={if value.to_int() is some(email) and email >= 0 { addressing.choose(email) }}
  >
    if addressing.chosen is none and addressing.replied_to is some(latest) {
      <option value="-1">"The latest: {describe(latest)}"</option>
    }
    for email in 0..inbox.thread.emails.size { <option value="{email}">{describe(email)}</option> }
  </select>
}

fn describe(email: Int) -> Text {
  envelope = inbox.thread.emails[email].envelope
  var parts: List<Text> = [cast.sender_of(email)]
  if envelope.stamp is some(stamp) { parts.push(stamp.label()) }
  if not envelope.subject.is_empty() { parts.push(envelope.subject) }
  parts.join(" · ")
}

view Recipients(id: Literal, label: Str, entries: [Mailbox], on.change: List<Text>) {
  <label for={id}>{label}</label>
  <div class="{id}-field">
    <combobox.MultiSelect
      id={id}
      allows_custom
      options={[]}
      chosen={entries.map(entry => Option { value: entry.text(), label: entry.text() })}
      on.change={on.change(value.map(option => copy option.value))}
    >
      view chip(option) {
        <span class="entry" class.mistake={Mailbox.read(option.value).checked() is none}>
          {option.label}
        </span>
      }
    </combobox.MultiSelect>
  </div>
}

view Problems(header: Header) {
  <div class="problems" role="status">
    for at, entry in header.mistakes() key at {
      <p class="danger">"“{entry.address}” isn't an address, so the email can't be downloaded."</p>
    }
    if header.from is none {
      <p class="warning">"There's no From until you give your address."</p>
    }
    if header.to.is_empty() { <p class="warning">"There's nobody in To."</p> }
    if header.in_reply_to is none {
      <p class="warning">"That email has no Message-ID, so the reply won't join the thread."</p>
    }
  </div>
}
