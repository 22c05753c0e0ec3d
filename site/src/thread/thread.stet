// Untangles emails into messages and passages, and links each answer to what it answers. Each
// passage gets an anchor, by which anchors.stet finds it again in a later untangling.
import json { Json }
import ../reading/email { Email, LineId, are_same_emails }
import ./causes { Cause }
import ./doubts
import ./grouping
import ./groups { Groups }
import ./layers { Corpus }
import ./messages { Message, Woven, are_faithful, times_placed }
import ./passages
import ./repeats { Repeats }
import ./rivals
import ./speakers { Evidence, Ruling, Speaker }
import ./speech { Said, said, said_by, said_in }
import ./spills
import ./tokens { Tokens, parts_of }
import ./traces { Span, Trace, trace_lines }
import ./weave { Placed, are_from, positions }
import ./word { Word }

part proofs/thread

// How a passage joins the conversation. `answers` and `cited_by` have another passage's position.
pub type Link = opens | continues | answers(Int) | cited_by(Int)

// A word, and the depth that its line had. Older versions of the page saved no depth.
pub data Mark is Json { line: LineId, word: Int, depth: Int? = none }

// The reader's choices are saved under this. It marks a passage's first word in each copy, and then
// the first and last lines that each copy has of it. So it outlasts losing any one email or line.
pub type Anchor = List<Mark>

pub data Passage { message: Int, words: List<Word>, link: Link, anchor: Anchor, times_quoted: Int }

// The passages are listed host by host, in the order that they were written.
pub data Thread {
  emails: List<Email>,
  messages: List<Message>,
  passages: List<Passage>,
  // There's one for each line of each email.
  traces: List<List<Trace>>,
}

// A position among a message's words.
data Place { message: Int, word: Int }

pub fn untangle(take emails: List<Email>) -> Thread {
  // The emails' text is as it was pasted, and a patch's lines are still code.
  claim are_same_emails(old emails, result.emails)

  // No word is made up or changed, or shown more often than it was pasted.
  claim every word: Said {
    said_by(words_in(result.passages)).count_of(word) <= said_in(result.emails).count_of(word)
  }

  // No word is lost. It's shown, or else every part of it is in a word that's shown.
  claim every word: Word {
    if said_in(result.emails).has(said(word)) { is_accounted_for(word, words_in(result.passages)) }
  }

  (corpus, tokens, groups) = match_copies(edit emails)
  repeats = repeats.find(corpus, tokens, groups)
  woven = messages.gather(emails, corpus, tokens.layers_by_authority(corpus), groups, repeats)

  places = find_places(woven)
  links = find_links(corpus, repeats, woven, places)
  causes = doubts.find_quotations(corpus, groups, repeats)
  var passages = cut_messages(woven, places, links, causes)
  passage_of = number_words(corpus, repeats, woven, passages)
  link_passages(edit passages, corpus, links, passage_of)
  note_copies(edit passages, corpus, repeats, passage_of)
  mark_ends(edit passages, corpus, passage_of)
  var all = doubts.mark_openings(emails, corpus, repeats, woven)
  split_off_quotations(edit all, edit passages, causes, passage_of)

  proof none_made_up(corpus, repeats, woven)
  proof none_lost(corpus, tokens, repeats, woven)
  traces = trace_lines(emails, corpus, repeats, woven, passage_of)
  Thread { emails, messages: all, passages, traces }
}

pub spec fn words_in(all: [Passage]) -> [Word] { all.flat_map(passage => passage.words) }

spec fn is_accounted_for(word: Word, shown: [Word]) -> Bool {
  opaque

  said_by(shown).has(said(word)) or every part in parts_of(word.text, word.is_code) {
    any other in shown { parts_of(other.text, true).has(part) }
  }
}

spec fn woven_words(woven: [Woven]) -> [Word] {
  woven.flat_map(each => each.words.map(placed => placed.word))
}

// Putting back a spill changes the layers, so they're matched again.
fn match_copies(edit emails: [Email]) -> (Corpus, Tokens, Groups) {
  claim terminates
  claim are_same_emails(old emails, emails)
  claim said_by(result.0.words) == said_in(emails) and result.1.spell(result.0.words)

  loop {
    decreases spills.headroom(emails)

    var corpus = layers.peel(emails)
    tokens = Tokens(corpus)
    rivals.settle(edit corpus, tokens)
    groups = grouping.group(emails, corpus, tokens)
    found = spills.find(emails, corpus, tokens, groups)
    if found.is_empty() { return (corpus, tokens, groups) }
    spills.repair(edit emails, found)
  }
}

pub fn Thread.message_of(self, passage: Int) -> read Message {
  @messages[@passages[passage].message]
}

// Returns the message in whose order a passage stands. That's its own, unless it's a quotation in
// doubt.
pub fn Thread.host_of(self, passage: Int) -> Int {
  @message_of(passage).host else @passages[passage].message
}

// There's one for each message. `rulings` has what the reader says about some of them.
pub fn Thread.speakers(self, rulings: Map<Int, Ruling>) -> List<Speaker> {
  List.filled_by(@messages.size, at => {
    message = @messages[at]
    host_ruling = if message.host is some(host) { copy rulings.get(host) } else { none }
    speakers.decide_with_host(message.evidence, copy rulings.get(at), host_ruling)
  })
}

// Whether another passage comes before this one in its host.
pub fn Thread.has_previous(self, passage: Int) -> Bool {
  passage > 0 and @host_of(passage - 1) == @host_of(passage)
}

// Returns the first passage of each message that has any words.
pub fn Thread.openings(self) -> List<Int> {
  var firsts = Map<Int, Int>()
  for at, passage in @passages { _ = firsts.get_or_insert(passage.message, at) }
  firsts.values()
}

// There's one for each passage.
pub fn Thread.spans(self) -> List<Span> {
  var spans = List<Span>()
  for passage in @passages {
    start = spans.last()?.end else 0
    spans.push(Span { start, end: start + passage.words.size })
  }

  spans
}

pub fn Thread.email_of(self, line: LineId) -> Int? {
  @emails.find_where(email => email.paste == line.paste and email.envelope.number == line.email)
}

// Returns the message at each depth that a line might belong to, going by it and its neighbors.
pub fn Thread.voices_around(self, email: Int, at: Int) -> List<Int> {
  lines = @emails[email].lines
  above = lines[..at].find_last_where(line => line.is_speech())
  below = lines[at + 1..].find_where(line => line.is_speech()).map(offset => at + 1 + offset)
  var voices = copy @traces[email][at].voices
  for neighbor in [above, below] {
    theirs = @traces[email][neighbor else continue].voices
    if theirs.size > voices.size { voices.extend(theirs[voices.size..]) }
  }

  voices
}

fn find_places(woven: [Woven]) -> Map<Int, Place> {
  var places = Map<Int, Place>()
  for message, each in woven {
    for word, placed in each.words { places[placed.at] = Place { message, word } }
  }

  places
}

// Maps the first word of each answer or citation to the word that it was written under. Trimming
// can put an answer under the wrong words, so the best copy decides.
fn find_links(
  corpus: Corpus,
  repeats: Repeats,
  woven: [Woven],
  places: Map<Int, Place>,
) -> Map<Int, Int> {
  var links = Map<Int, Int>()
  for message, each in woven {
    witnesses = if each.message.source == :pasted {
      each.layers.first_items(1)
    } else {
      each.layers[..]
    }

    for at in witnesses.flat_map(layer => copy corpus.layers[layer].fragments) {
      fragment = corpus.fragments[at]
      above = fragment.follows else continue
      if corpus.is_citation(fragment.start, above) and each.message.source != :cited { continue }
      (first, target) = (repeats.origins[fragment.start], repeats.origins[above])
      is_own = places[first].message == message and places[target].message != message
      if is_own and corpus.words[first].opening == :unknown and not links.has(first) {
        links[first] = target
      }
    }
  }

  links
}

fn cut_messages(
  woven: [Woven],
  places: Map<Int, Place>,
  links: Map<Int, Int>,
  causes: Map<Int, Cause>,
) -> List<Passage> {
  // Each message's passages have just its words, in its order.
  claim words_in(result) == woven_words(woven)
  claim every message, each in woven {
    words_in(result.filter(passage => passage.message == message))
      == each.words.map(placed => placed.word)
  }

  texts = woven.map(each => each.words.map(placed => copy placed.word))
  var starts = woven.map(each => doubts.edges(each.words, causes))
  for first, target in links {
    (answer, answered) = (places[first], places[target])
    starts[answer.message].add(answer.word)
    starts[answered.message].add(passages.sentence_end(texts[answered.message], answered.word))
  }

  var all = List<Passage>()
  for message, text in texts {
    invariant every passage in all { passage.message < message }
    invariant every earlier in 0..message {
      words_in(all.filter(passage => passage.message == earlier)) == texts[earlier]
    }

    own = cut_message(message, text, starts[message])

    all.append(own)
  }

  all
}

fn cut_message(message: Int, text: [Word], starts: Set<Int>) -> List<Passage> {
  claim words_in(result) == text and every passage in result { passage.message == message }

  var own = List<Passage>()
  pieces = passages.cut(text, starts)
  for i, words in take pieces {
    link: Link = if i == 0 { :opens } else { :continues }
    own.push(Passage { message, words, link, anchor: [], times_quoted: 0 })
  }

  own
}

// Whether the passages have the same words as before, in the same messages.
spec fn say_the_same(before: [Passage], after: [Passage]) -> Bool {
  after.size == before.size and every at, passage in before {
    after[at].message == passage.message and identical(after[at].words, passage.words)
  }
}

// Returns the passage in which each word of the corpus is shown.
fn number_words(corpus: Corpus, repeats: Repeats, woven: [Woven], all: [Passage]) -> List<Int> {
  shown = woven.flat_map(each => each.words.map(placed => placed.at))
  var passage_of = List.filled(corpus.words.size, 0), next = 0
  for at, passage in all {
    for word in shown[next..next + passage.words.size] { passage_of[word] = at }
    next += passage.words.size
  }

  repeats.origins.map(origin => passage_of[origin])
}

fn link_passages(edit all: [Passage], corpus: Corpus, links: Map<Int, Int>, passage_of: [Int]) {
  claim say_the_same(old all, all)

  for first, target in links {
    fragment = corpus.fragments[corpus.fragment_of_word[first]]
    is_cited = fragment.follows is some(above) and corpus.is_citation(first, above)
    all[passage_of[first]].link = if is_cited {
      :cited_by(passage_of[target])
    } else {
      :answers(passage_of[target])
    }
  }
}

fn note_copies(edit all: [Passage], corpus: Corpus, repeats: Repeats, passage_of: [Int]) {
  claim say_the_same(old all, all)

  var quotings = List.filled(corpus.words.size, 0)
  for at, origin in repeats.origins {
    edit passage = all[passage_of[at]]
    if corpus.words[origin].spot == passage.words[0].spot {
      passage.anchor.push(mark_of(corpus, at))
    }

    is_same_word = at > 0 and repeats.origins[at - 1] == origin
    if not is_same_word and not corpus.layers[corpus.layer_of_word(at)].is_original() {
      quotings[origin] += 1
    }

    passage.times_quoted = max(passage.times_quoted, quotings[origin])
  }
}

fn mark_ends(edit all: [Passage], corpus: Corpus, passage_of: [Int]) {
  claim say_the_same(old all, all)

  var ends = Map<(Int, Int), (Int, Int)>()
  for at, passage in passage_of {
    if corpus.words[at].spot.word > 0 and passage_of[at - 1] == passage { continue }
    ends.get_or_insert((passage, corpus.layer_of_word(at)), (at, at)).1 = at
  }

  for place, words in ends {
    edit anchor = all[place.0].anchor
    for mark in [mark_of(corpus, words.0), mark_of(corpus, words.1)] {
      if not anchor.has(mark) { anchor.push(mark) }
    }
  }
}

// Makes a message of each quotation that's in doubt. Its passages stay where they are.
fn split_off_quotations(
  edit all: List<Message>,
  edit passages: [Passage],
  causes: Map<Int, Cause>,
  passage_of: [Int],
) {
  claim words_in(passages) == words_in(old passages)

  var cause_of = Map<Int, Cause>(), quotations = Map<(Int, Int), Int>()
  for word, cause in causes { cause_of[passage_of[word]] = cause }
  for passage, cause in cause_of {
    host = passages[passage].message
    if not quotations.has((host, cause.under)) {
      quotations[(host, cause.under)] = all.size
      all.push(Message {
        ..all[host],
        evidence: Evidence { ..all[host].evidence, doubt: cause.doubt },
        host,
      })
    }

    passages[passage].message = quotations[(host, cause.under)]
  }
}

fn mark_of(corpus: Corpus, word: Int) -> Mark {
  spot = corpus.words[word].spot
  Mark { line: spot.line, word: spot.word, depth: corpus.layers[corpus.layer_of_word(word)].depth }
}
