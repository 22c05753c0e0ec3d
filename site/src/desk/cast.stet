// Who wrote each message of the thread.
import ../thread/speakers { Speaker }
import ./inbox

// There's one for each message.
pub live speakers = inbox.thread.messages.map(message => speakers.decide(message.evidence, none))

// Everyone who has a name, in the order that they joined the thread.
pub live names = Set.of(@speakers.filter_map(speaker => speaker.name)).keys()

pub fn speaker_of(passage: Int) -> Speaker { @speakers[inbox.thread.passages[passage].message] }

// Names the person whose email this is, which the thread may know even if its header is missing.
pub fn sender_of(email: Int) -> Text {
  trace = inbox.thread.traces[email].first() else return "An email with no text"
  @speakers[trace.voices[0]].label()
}

const color_count = 8

// The style sheet has a color for each number from 1, and gray for 0.
pub fn color_of(name: Text?) -> Int {
  position = @names.find(name else return 0) else return 0
  position % color_count + 1
}
