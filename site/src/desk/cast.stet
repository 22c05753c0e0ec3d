// Who wrote each message of the thread, with the reader's corrections, which are saved.
import json { Json }
import storage
import unicode
import ../thread/anchors
import ../thread/speakers { Ruling, Speaker }
import ../thread/thread { Anchor }
import ./inbox

// The message with this anchor's passage is by `name`, or is unattributed if that's none. A
// correction of a quotation in doubt covers nothing else.
data Correction is Json { anchor: Anchor, name: Text?, is_quotation: Bool = false }

live saved = storage.slot("speakers", List<Correction>())

// New emails can show that two corrected messages are one. The later correction then counts.
live rulings = Map.of(@saved.value.filter_map(resolve), each => copy each)

// There's one for each message.
pub live speakers = inbox.thread.speakers(@rulings)

// The first passage of each message that has any words.
pub live openings = inbox.thread.openings()

pub live doubtful = @openings.filter(passage => speaker_of(passage).basis.is_doubtful)

// The names that the emails give come first, so that a correction doesn't change anyone's color.
pub live names = Set.of(
  inbox.thread.messages.flat_map(message => message.evidence.names())
    + @speakers.filter_map(speaker => speaker.name)
).keys()

fn Correction.message(self) -> Int? {
  if @is_quotation {
    anchors.find_quotation(inbox.thread, @anchor)
  } else {
    anchors.find_message(inbox.thread, @anchor)
  }
}

fn resolve(correction: Correction) -> (Int, Ruling)? {
  message = try correction.message()
  (message, if correction.name is some(name) { :named(name) } else { :unattributed })
}

pub fn speaker_of(passage: Int) -> Speaker { @speakers[inbox.thread.passages[passage].message] }

// Names the person whose email this is, which the thread may know even if its header is missing.
pub fn sender_of(email: Int) -> Text {
  trace = inbox.thread.traces[email].first() else return "An email with no text"
  @speakers[trace.voices[0]].label()
}

const color_count = 8

// The style sheet has a color for each number from 1, and gray for 0.
pub fn color_of(name: Text?) -> Int {
  position = @names.find(name else return 0) else return 0
  position % color_count + 1
}

// Offers the names that match what was typed, with those that the emails suggest first. A name that
// isn't known yet comes last.
pub fn suggestions(passage: Int, typed: Str) -> List<Text> {
  wanted = unicode.words(typed).map(word => "{word}").join(" ")
  key = unicode.name_key(wanted)
  likely = inbox.thread.message_of(passage).evidence.names()
  var found = @names
    .filter(name => unicode.name_key(name).contains(key))
    .sorted_by(name => (unicode.name_key(name) != key, not likely.has(name)))
  if not key.is_empty() and not found.any(name => unicode.name_key(name) == key) {
    found.push(wanted)
  }

  found
}

// Says who wrote the whole message that has this passage.
pub fn correct(passage: Int, name: Text?) {
  withdraw(passage)
  correction = Correction {
    anchor: inbox.thread.passages[passage].anchor,
    name,
    is_quotation: inbox.thread.message_of(passage).host is not none,
  }

  @saved.change(corrections => corrections.push(correction))
}

pub fn withdraw(passage: Int) {
  message = inbox.thread.passages[passage].message
  stale = @saved.value.filter(correction => correction.message() == message)
  @saved.change(corrections => corrections.retain(correction => not stale.has(correction)))
}

// Ties each correction to all that its message has now, some of which may be about to go.
pub fn secure() {
  var secured = Map<Correction, Anchor>()
  for each in @saved.value {
    message = each.message() else continue
    secured[each] = anchors.secure_message(inbox.thread, each.anchor, message)
  }

  @saved.change(all => {
    for edit each in all { each.anchor = copy secured.get(each) else continue }
  })
}

pub fn clear() { @saved.set([]) }
