// Finds what the reader's saved choices are about, once the emails have been untangled again.
//
// A tick or an answer is about a passage, so it takes `find_passage`. A name is about a whole
// message or just a quotation in doubt, and takes `find_message` or `find_quotation`.
import ./thread { Anchor, Mark, Thread }
import ./word { Spot, Word }

// Follows the words to another speaker only if they have all gone there.
pub fn find_passage(thread: Thread, anchor: Anchor) -> Int? {
  find_unmoved(thread, anchor)
    else find_unmoved(thread, anchor.map(mark => Mark { ..mark, depth: none }))
}

// A name never follows words to another speaker. If they're now a quotation in doubt, it goes to
// the host.
pub fn find_message(thread: Thread, anchor: Anchor) -> Int? {
  thread.host_of(try find_unmoved(thread, anchor))
}

// Returns the quotation's own message. Its name never passes to its host, even if another copy
// shows that the two are one.
pub fn find_quotation(thread: Thread, anchor: Anchor) -> Int? {
  passage =
    try find_marked(thread, anchor).first_where(at => thread.message_of(at).host is not none)
  thread.passages[passage].message
}

// Adds the marks that an anchor's passages have now. The old ones stay first, so that undoing a
// change puts a choice back where it was.
pub fn secure_passage(thread: Thread, anchor: Anchor) -> Anchor {
  var found = find_marked(thread, anchor)
  if found.is_empty() and find_passage(thread, anchor) is some(moved) { found.push(moved) }
  extend(thread, anchor, found)
}

// Adds the marks of every passage in the message, or quotation, that was found for an anchor.
pub fn secure_message(thread: Thread, anchor: Anchor, message: Int) -> Anchor {
  everything = List.filled_by(thread.passages.size, at => Int(at))
  own = everything.filter(at => {
    thread.passages[at].message == message or thread.host_of(at) == message
  })

  extend(thread, anchor, own)
}

// Returns the passages in which these words, from an earlier untangling, are shown now.
pub fn passages_with(thread: Thread, words: [Word]) -> Set<Int> {
  var found = Set<Int>()
  for word in words {
    passages =
      thread.traces[thread.email_of(word.spot.line) else continue][word.spot.line.line].passages

    // Repairing a line can turn it from code into prose, or the other way.
    if word.is_code {
      for passage in passages { found.add(passage) }
    } else if (passages.get(word.spot.word) else passages.last()) is some(passage) {
      found.add(passage)
    }
  }

  found
}

// Maps the position of each shown word to where the first email outside this paste has a copy of
// it.
pub fn copies_outside(thread: Thread, paste: Int) -> Map<Int, List<Spot>> {
  var found = Map<Int, List<Spot>>()
  for number, email in thread.emails {
    if email.paste == paste { continue }
    for at, trace in thread.traces[number] {
      markers = if email.lines[at].damage is some(:refilled(all)) { all[..] } else { [] }
      for word, span in trace.spans {
        spot = Spot { line: email.line_id(at), word: word - markers.count(marker => marker < word) }
        for position in span.start..span.end {
          edit spots = found.get_or_insert(position, [])
          if spots.all(other => other.line == email.line_id(other.line.line)) { spots.push(spot) }
        }
      }
    }
  }

  found
}

// Goes by the first mark whose line is still speech, and still the same speaker's.
internal fn find_unmoved(thread: Thread, anchor: Anchor) -> Int? {
  for mark in anchor {
    email = thread.email_of(mark.line) else continue
    line = thread.emails[email].lines.get(mark.line.line) else continue
    if mark.depth is some(depth) and depth != line.depth { continue }

    // A line that has been made code is one word.
    passages = thread.traces[email][mark.line.line].passages
    if (passages.get(mark.word) else passages.last()) is some(passage) { return passage }
  }

  none
}

// Returns the passage of each mark that hasn't moved.
fn find_marked(thread: Thread, anchor: Anchor) -> List<Int> {
  anchor.filter_map(mark => find_unmoved(thread, [mark]))
}

fn extend(thread: Thread, anchor: Anchor, passages: List<Int>) -> Anchor {
  Set.of(anchor + Set.of(passages).keys().flat_map(at => copy thread.passages[at].anchor)).keys()
}
