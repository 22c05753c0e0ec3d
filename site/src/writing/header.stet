// Works out whom a reply goes to, and how it joins its thread.
import json { Json }
import ../reading/email { Email }
import ../reading/envelope { Envelope, Routing }
import ../reading/mailbox { Mailbox, one_line }
import ../thread/thread { Thread }

// What the reader has put in place of each field, if anything. `removed` has, in lower case, the
// addresses that she took out. Those are in the reply only if she types them again.
pub data Edits is Json {
  to: List<Text>? = none,
  cc: List<Text>? = none,
  subject: Text? = none,
  removed: List<Text>? = none,
}

pub type Field = to | cc

pub data Header {
  from: Mailbox?,
  to: List<Mailbox>,
  cc: List<Mailbox>,
  subject: Text,
  in_reply_to: Id?,
  references: List<Id>,
}

// An ID can't be folded or encoded, and "In-Reply-To: <ID>" has to fit in a line of 998 bytes.
const max_id_size = 983

// It has no angle brackets.
pub type Id = Text where it.size <= max_id_size and it.bytes.all(byte => byte is '!'..='~')

// An undated email counts as earliest, and a tie goes to the first.
pub fn latest(emails: [Email]) -> Int? {
  times = emails.map(email => email.envelope.stamp?.moment)
  times.find(copy times.filter_map(time => time).max())
}

// Lists the senders of the pasted emails whose own words are in these passages, apart from the one
// that's replied to.
pub fn quoted_senders(thread: Thread, passages: [Int], replied_to: Int) -> List<Mailbox> {
  own_messages = thread.traces.map(lines => copy lines.first()?.voices.first())
  var senders = List<Mailbox>()
  for message in Set.of(passages.map(passage => thread.passages[passage].message)) {
    if own_messages[replied_to] == message { continue }
    for email, own in own_messages {
      if own == message { senders.extend(thread.emails[email].envelope.routing.from) }
    }
  }

  senders
}

// `others` are the senders of the other emails that the reply quotes.
pub fn Header.new(me: Mailbox, original: Envelope, others: List<Mailbox>, edits: Edits) -> Header {
  // No address is there twice, and the reader's own isn't there at all.
  claim are_distinct(result.to) and are_distinct(result.cc)
  claim every a in result.to {
    every b in result.cc { a.lowered != b.lowered }
  }

  claim every entry in result.to + result.cc { entry.lowered != me.lowered }

  // Unless she edits them, the reply goes to nobody whom the emails don't name in the open.
  claim if edits.to is none and edits.cc is none {
    every entry in result.to + result.cc { is_named(entry, original.routing) or others.has(entry) }
  }

  // Whoever she is and whatever she quotes, it goes to nobody whom she has taken out.
  claim every entry in result.to + result.cc { not edits.keep_out(entry.lowered) }

  routing = original.routing
  var seen = Set.of([me.lowered])
  to = unseen(read_entries(edits.to) else edits.sift(usual_to(me, routing)), edit seen)
  cc = unseen(read_entries(edits.cc) else edits.sift(routing.to + routing.cc + others), edit seen)
  id: Id? = if original.id is some(found) { Id.of(found) } else { none }
  Header {
    from: if me.address.is_empty() { none } else { me },
    to,
    cc,
    subject: if edits.subject is some(typed) {
      one_line(typed)
    } else {
      reply_subject(original.subject)
    },
    in_reply_to: id,
    references: if id is some(own) {
      routing.references.filter_map(each => Id.of(each)) + [own]
    } else {
      []
    },
  }
}

fn usual_to(me: Mailbox, routing: Routing) -> List<Mailbox> {
  if routing.from.any(sender => sender.lowered == me.lowered) { return routing.to }
  if routing.reply_to.is_empty() { routing.from } else { routing.reply_to }
}

fn Edits.sift(self, entries: [Mailbox]) -> List<Mailbox> {
  removed = @removed else return entries
  entries.filter(entry => not removed.has(entry.lowered))
}

// Returns the edits once the reader has left `entries` in a field that had `shown`.
pub fn Edits.with_entries(self, field: Field, shown: [Mailbox], entries: List<Text>) -> Edits {
  // Whoever is taken out, now or earlier, stays out unless she has just typed the address.
  claim every entry in shown {
    has_address(entries, entry.lowered) or result.keep_out(entry.lowered)
  }

  claim every address in @removed else [] {
    if @keep_out(address) and not has_address(entries, address) { result.keep_out(address) }
  }

  gone = shown.map(entry => copy entry.lowered).filter(address => not has_address(entries, address))
  removed = (@removed else []) + gone

  // The other field may have the address too, where it's hidden as a duplicate.
  match field {
    :to => Edits { ..self, to: entries, cc: without(@cc, gone), removed }
    :cc => Edits { ..self, to: without(@to, gone), cc: entries, removed }
  }
}

// Returns what still applies while the edited email is away, and the reply is to another.
pub fn Edits.set_aside(self) -> Edits {
  claim every address in @removed else [] {
    if @keep_out(address) { result.keep_out(address) }
  }

  Edits { removed: (@removed else []).filter(address => not @has_typed(address)) }
}

// Older versions of the page saved no removals, but an edited To shows who was taken out of it.
pub fn Edits.with_removals(self, me: Mailbox, original: Envelope) -> Edits {
  if @removed is not none or @to is none { return self }
  Edits { ..self, removed: usual_to(me, original.routing).map(entry => copy entry.lowered) }
}

spec fn Edits.keep_out(self, address: Text) -> Bool {
  @removed is some(removed) and removed.has(address) and not @has_typed(address)
}

fn Edits.has_typed(self, address: Str) -> Bool {
  (@to is some(to) and has_address(to, address)) or (@cc is some(cc) and has_address(cc, address))
}

fn has_address(entries: [Text], address: Str) -> Bool {
  entries.any(entry => Mailbox.read(entry).lowered == address)
}

fn without(typed: List<Text>?, addresses: [Text]) -> List<Text>? {
  claim if result is some(kept) {
    typed is some(all) and every entry in kept {
      all.has(entry) and not addresses.has(Mailbox.read(entry).lowered)
    }
  }

  (try typed).filter(entry => not addresses.has(Mailbox.read(entry).lowered))
}

spec fn are_distinct(entries: [Mailbox]) -> Bool {
  every later in 0..entries.size {
    every earlier in 0..later { entries[earlier].lowered != entries[later].lowered }
  }
}

spec fn is_named(entry: Mailbox, routing: Routing) -> Bool {
  routing.from.has(entry)
    or routing.reply_to.has(entry)
    or routing.to.has(entry)
    or routing.cc.has(entry)
}

fn read_entries(typed: List<Text>?) -> List<Mailbox>? {
  (try typed).map(entry => Mailbox.read(entry))
}

fn unseen(entries: [Mailbox], edit seen: Set<Text>) -> List<Mailbox> {
  claim are_distinct(result) and every key in old seen { seen.has(key) }
  claim every entry in result {
    entries.has(entry) and seen.has(entry.lowered) and not (old seen).has(entry.lowered)
  }

  var found = List<Mailbox>()
  for entry in entries {
    if seen.has(entry.lowered) { continue }
    seen.add(entry.lowered)
    found.push(entry)
  }

  found
}

fn reply_subject(subject: Str) -> Text {
  line = one_line(subject)
  var title = line[..]
  while title.cut(':') is (prefix, some(rest)) and prefix.trim().equals_no_case_ascii("re") {
    title = rest.trim_start()
  }

  if line.is_empty() { "" } else { "Re: {title}".trim_end() }
}

// The entries that aren't addresses.
pub fn Header.mistakes(self) -> List<Mailbox> {
  var all = @to + @cc
  if @from is some(me) { all.push(me) }
  all.filter(entry => entry.checked() is none)
}
