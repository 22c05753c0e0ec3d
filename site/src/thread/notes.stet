// Keeps each answer that the reader wrote under a piece with that piece's words.
import json { Json }
import ../reading/email { LineId }
import ./passages { last_sentence_start }
import ./thread { Thread }
import ./traces { Span }

// The last word that a pasted line has of a piece. That's none for a line of code, so that it's
// still the line's end if the line becomes prose.
pub data End is Json { line: LineId, word: Int? }

// A note goes under the first of its ends that's still shown.
pub data Note is Json { ends: List<End>, text: Text }

// Returns the word's position among all that are shown.
fn End.find(self, thread: Thread) -> Int? {
  trace = try thread.traces[try thread.email_of(@line)].get(@line.line)
  spans = if @word is some(word) and trace.spans.size > word {
    trace.spans[word..=word]
  } else {
    trace.spans[..]
  }

  (try spans.last_where(span => span.start < span.end)).end - 1
}

// Returns the passage that a note is in, and the position there of the word that it's under.
// `spans` are the thread's.
pub fn Note.place(self, thread: Thread, spans: [Span]) -> (Int, Int)? {
  position = try @ends.filter_map(end => end.find(thread)).first()
  passage = spans.partition_point(span => span.end <= position)
  (passage, position - spans[passage].start)
}

// Gives the notes in each passage, by their words. Two under one word are joined.
pub fn find(thread: Thread, notes: [Note]) -> Map<Int, Map<Int, Text>> {
  var found = Map<Int, Map<Int, Text>>()
  spans = thread.spans()
  for note in notes {
    (passage, word) = note.place(thread, spans) else continue
    edit text = found.get_or_insert(passage, Map()).get_or_insert(word, "")
    if not text.is_empty() { text.add("\n\n") }
    text.add(note.text)
  }

  found
}

// Replaces what's under this word. An empty text leaves nothing there.
pub fn write(thread: Thread, notes: [Note], passage: Int, word: Int, text: Str) -> List<Note> {
  spans = thread.spans()
  var others = notes.filter(note => note.place(thread, spans) != (passage, word))
  if text.is_empty() { return others }
  earlier = copy notes.first_where(note => note.place(thread, spans) == (passage, word))
  others.push(Note { ends: earlier?.ends else ends_of(thread, passage, word), text })
  others
}

// Ties a note to every copy that its piece has now. The ends that are away keep their turn, so that
// undoing a change puts the note back where it was.
pub fn Note.secure(self, thread: Thread) -> Note {
  (passage, word) = @place(thread, thread.spans()) else return self
  first = @ends.find_where(end => end.find(thread) is not none) else panic("it has a place")
  later = @ends[first..].filter(end => end.find(thread) is none)
  Note { ..self, ends: @ends[..first].list() + ends_of(thread, passage, word) + later }
}

// Lists each line that has some of the piece that ends at this word. Those that have its last words
// come first, and of those the one that's shown.
fn ends_of(thread: Thread, passage: Int, word: Int) -> List<End> {
  words = thread.passages[passage].words[..=word]
  offset = thread.spans()[passage].start
  (first, last) = (offset + last_sentence_start(words), offset + word)
  var found = List<(Int, End)>()
  for number, email in thread.emails {
    for line, trace in reverse thread.traces[number] {
      at = trace.spans.find_last_where(span => first < span.end <= last + 1) else continue
      end = End {
        line: email.line_id(line),
        word: if email.lines[line].role == :code { none } else { at },
      }

      found.push((trace.spans[at].end, end))
    }
  }

  found
    .sorted_by(((position, end)) => (-position, end.line != words[word].spot.line))
    .map(each => each.1)
}
