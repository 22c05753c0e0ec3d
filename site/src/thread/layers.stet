// Peels emails into layers, each of which is one email's copy of one message.
import unicode
import ../reading/code { is_list_item }
import ../reading/credit { Credit, nobody }
import ../reading/email { Email }
import ../reading/line { Line }
import ../reading/signatures { signed_name }
import ../reading/tags { is_pasted_tag }
import ./causes { Cause, Watch }
import ./speakers { Doubt }
import ./speech { said_above, said_by, said_in, said_on }
import ./word { Opening, Word, words_of }

// The layer at depth 0 is an original, and its credit comes from the header. A cited layer is one
// that a sentence such as "The manual says:" brings in, and isn't what the email was replying to.
pub data Layer {
  email: Int,
  depth: Int,
  quoter: Int? = none,
  credit: Credit? = none,
  is_cited: Bool = false,
  is_rewrapped: Bool = false,
  signed_name: Text? = none,
  fragments: List<Int> = [],
}

pub fn Layer.is_original(self) -> Bool { @depth == 0 }

// A run of a layer's words that nothing interrupts. `follows` is the word just above it, if that's
// one that it answers, or one that cites it. `causes` are the reasons why the layer's credit may
// not be meant for it, and the first is the one that the reader is told.
pub data Fragment { layer: Int, start: Int, end: Int, follows: Int?, causes: List<Cause> }

pub fn Fragment.is_doubtful(self) -> Bool { not @causes.is_empty() }

pub fn Fragment.has_doubt(self, doubt: Doubt) -> Bool { @causes.any(cause => cause.doubt == doubt) }

// Words, fragments and layers refer to each other by their positions in these lists.
pub data Corpus {
  words: List<Word> = [],
  fragment_of_word: List<Int> = [],
  fragments: List<Fragment> = [],
  layers: List<Layer> = [],
  // For each line of each email, this has the layer that's open at each depth down to the line's.
  line_layers: List<List<List<Int>>> = [],
  // Pairs of layers that were found to be copies of one message when a quotation was settled.
  copies: List<(Int, Int)> = [],
}

pub fn Corpus.layer_of_word(self, word: Int) -> Int { @fragments[@fragment_of_word[word]].layer }

pub spec fn Corpus.copy_of(self, word: Int) -> Int? {
  (try @fragments.get(try @fragment_of_word.get(word))).layer
}

// Whether any two of these words that are from one copy are in the order that it has them.
pub spec fn Corpus.is_in_order(self, words: [Int]) -> Bool {
  every later in 0..words.size {
    every earlier in 0..later {
      @copy_of(words[earlier]) != @copy_of(words[later]) or words[earlier] < words[later]
    }
  }
}

// Whether the word `above` cites the words from `first`, rather than being answered by them.
pub fn Corpus.is_citation(self, first: Int, above: Int) -> Bool {
  @layers[@layer_of_word(above)].depth < @layers[@layer_of_word(first)].depth
}

// Returns the fragment that this one was written under, unless that only cites it.
pub fn Corpus.answered_by(self, fragment: Int) -> Int? {
  word = try @fragments[fragment].follows
  if @is_citation(@fragments[fragment].start, word) { return none }
  @fragment_of_word[word]
}

// Returns the first word of each paragraph in a layer, and the word after its last.
pub fn Corpus.paragraphs(self, layer: Int) -> List<(Int, Int)> {
  @layers[layer].fragments.flat_map(fragment => @paragraphs_of(fragment))
}

pub fn Corpus.paragraphs_of(self, fragment: Int) -> List<(Int, Int)> {
  var found = List<(Int, Int)>()
  for word in @fragments[fragment].start..@fragments[fragment].end {
    if @words[word].opening is :unknown | :paragraph(_) { found.push((word, word)) }
    found[found.size - 1].1 = word + 1
  }

  found
}

// Returns the layer at each depth, down to this one.
pub fn Corpus.voices_of(self, layer: Int) -> List<Int> {
  var voices = List.filled(@layers[layer].depth + 1, layer)
  for depth in reverse 0..@layers[layer].depth {
    voices[depth] = @layers[voices[depth + 1]].quoter else panic("a quoted layer has a quoter")
  }

  voices
}

// `moves` maps the first words of some paragraphs to the layers that they're now known to be in.
// Those paragraphs no longer have rivals.
pub fn Corpus.move_paragraphs(edit self, moves: Map<Int, Int>) {
  claim identical(@words, old @words)

  var parts = List<Fragment>()
  for at, fragment in @fragments {
    for i, (start, end) in @paragraphs_of(at) {
      part = Fragment {
        layer: moves.get(start) else fragment.layer,
        start,
        end,
        follows: if i == 0 { fragment.follows } else { none },
        causes: fragment.causes.filter(cause => cause.doubt != :rivals or not moves.has(start)),
      }

      if i > 0
          and edit parts.last() is some(last)
          and last.layer == part.layer
          and last.causes == part.causes {
        last.end = end
      } else {
        parts.push(part)
      }
    }
  }

  @fragments.clear()
  for edit layer in @layers { layer.fragments.clear() }
  for part in parts {
    @fragment_of_word[part.start..part.end].fill(@fragments.size)
    @add_fragment(part)
    if not moves.has(part.start) { continue }
    (first, last) = (@words[part.start].spot.line.line, @words[part.end - 1].spot.line.line)
    for line in first..=last {
      @line_layers[@layers[part.layer].email][line] = @voices_of(part.layer)
    }
  }
}

const citing_endings: List<Text> = ["says:", "said:", "wrote:", "reads:", "states:", "put it:"]

// A line that's shorter than this, and opens its paragraph, was ended on purpose.
const short_line = 30

// The state of a walk down one email.
type Walk {
  email: Int,
  // The layer that a line at each depth belongs to.
  open: List<Int>,
  // What `open` was before each citation that's under way, and the depth of the line that cited it.
  suspended: List<(Int, List<Int>)> = [],
  watch: Watch = Watch(),
  last_speech: Int? = none,
  is_interrupted: Bool = true,
}

pub fn peel(emails: [Email]) -> Corpus {
  // The corpus has every word of speech once, and no other.
  claim said_by(result.words) == said_in(emails)

  var corpus = Corpus {}
  for number, email in emails {
    invariant said_by(corpus.words) == said_in(emails[..number])

    credit = email.envelope.sender.map(person => Credit {
      person,
      stamp: email.envelope.stamp,
      is_guess: email.envelope.is_guess,
    })

    corpus.layers.push(Layer { email: number, depth: 0, credit })
    var walk = Walk { email: number, open: [corpus.layers.size - 1] }
    var line_layers = List<List<Int>>()
    for at, line in email.lines {
      invariant said_by(corpus.words) == said_in(emails[..number]) + said_above(email, at)

      walk.read(edit corpus, email, at)
      line_layers.push(walk.open.first_items(line.depth + 1).list())
    }

    corpus.line_layers.push(line_layers)
  }

  corpus
}

fn Walk.read(edit self, edit corpus: Corpus, email: Email, at: Int) {
  claim said_by(corpus.words) == said_by(old corpus.words) + said_on(email, at)

  line = email.lines[at]
  if line.role == :blank { return }
  while @suspended.last() is some((depth, _)) and line.depth <= depth {
    @open = (@suspended.pop() else break).1
  }

  if not @is_interrupted
      and @last_speech is some(last)
      and is_under_colon(email.lines[last], line) {
    @watch.note_colon(email.lines[last].depth, corpus.words.size - 1)
  }

  if line.is_speech() { return @read_speech(edit corpus, email, at) }
  @reach(edit corpus, line.depth)
  @is_interrupted = true
  if line.credit is some(credit) {
    is_second_person = @has_quoted_another(corpus, line.depth, credit)
    @watch.note_attribution(line.depth, is_second_person)
    @open.truncate(line.depth + 1)
    @open_layer(edit corpus, if credit.person.name == nobody { none } else { credit })
    @last_speech = none
  } else if line.role == :signature {
    edit layer = corpus.layers[@open[line.depth]]
    if layer.signed_name is none and signed_name(line.text) is some(name) {
      layer.signed_name = name
    }
  }
}

fn Walk.read_speech(edit self, edit corpus: Corpus, email: Email, at: Int) {
  proved require 0 <= at < email.lines.size and email.lines[at].is_speech()
  claim said_by(corpus.words) == said_by(old corpus.words) + said_on(email, at)

  line = email.lines[at]
  @watch.start_speech(line.depth)
  above = @last_speech.map(last => email.lines[last].depth)
  is_cited = @last_speech is some(last) and cites(email.lines[last], line)
  if is_cited { @open_citation(edit corpus, line.depth) }
  @reach(edit corpus, line.depth)

  opening = if @last_speech is some(last) and above == line.depth and not @is_interrupted {
    opening_after(email.lines, last, at)
  } else {
    Opening.unknown
  }

  words = words_of(line, email.line_id(at), opening)
  if words.is_empty() { return }
  if opening == :unknown {
    is_linked = is_cited or (above else 0) > line.depth
    follows: Int? = if is_linked { corpus.words.size - 1 } else { none }
    (layer, start) = (@open[line.depth], corpus.words.size)
    causes: List<Cause> = if corpus.layers[layer].is_cited {
      []
    } else {
      @watch.causes_over(line.depth)
    }

    corpus.add_fragment(Fragment { layer, start, end: start, follows, causes })
  }

  if line.damage is not none { corpus.layers[@open[line.depth]].is_rewrapped = true }
  corpus.add_words(words)
  @watch.end_speech(line.depth, corpus.words.size - 1)
  @last_speech = at
  @is_interrupted = false
}

fn cites(above: Line, line: Line) -> Bool {
  above.role == :prose and line.depth == above.depth + 1 and has_citing_ending(above)
}

fn has_citing_ending(line: Line) -> Bool {
  citing_endings.any(ending => line.text.trim_end().ends_with(ending))
}

fn is_under_colon(above: Line, line: Line) -> Bool {
  line.depth > above.depth
    and [":", "："].any(colon => unicode.trim(above.text).ends_with(colon))
    and not has_citing_ending(above)
}

// Whether the writer at `depth` has been quoting someone other than the person whom she now
// credits. What's under a colon isn't a person.
fn Walk.has_quoted_another(self, corpus: Corpus, depth: Int, credit: Credit) -> Bool {
  earlier = @open[depth + 1..]
  has_quoted = earlier.any(layer => {
    corpus.layers[layer].fragments.any(at => not corpus.fragments[at].has_doubt(:colon))
  })

  has_quoted
    and not (corpus.layers[earlier[0]].credit is some(other)
      and other.person.could_be(credit.person))
}

fn Walk.open_citation(edit self, edit corpus: Corpus, depth: Int) {
  @suspended.push((depth - 1, copy @open))
  @open.truncate(depth)
  @open_layer(edit corpus, none, is_cited: true)
}

// Depths that no attribution has introduced get nameless layers.
fn Walk.reach(edit self, edit corpus: Corpus, depth: Int) {
  while @open.size <= depth { @open_layer(edit corpus, none) }
}

fn Walk.open_layer(edit self, edit corpus: Corpus, credit: Credit?, is_cited: Bool = false) {
  corpus.layers.push(Layer {
    email: @email,
    depth: @open.size,
    quoter: copy @open.last(),
    credit,
    is_cited,
  })

  @open.push(corpus.layers.size - 1)
}

fn Corpus.add_fragment(edit self, take fragment: Fragment) {
  @layers[fragment.layer].fragments.push(@fragments.size)
  @fragments.push(fragment)
}

fn Corpus.add_words(edit self, take words: List<Word>) {
  fragment = @fragments.size - 1
  @fragment_of_word.grow_by(words.size, fragment)
  @words.append(words)
  @fragments[fragment].end = @words.size
}

// Most line breaks in prose are only where the mail program wrapped it.
fn opening_after(lines: [Line], above: Int, at: Int) -> Opening {
  if at > above + 1 { return :paragraph(at - above - 1) }
  if lines[above].role == :code or lines[at].role == :code { return :line }
  if lines[at].damage is not none { return :space }
  opens_paragraph = above == 0 or not lines[above - 1].is_speech()
  is_meant = (opens_paragraph and lines[above].text.size < short_line)
    or is_list_item(lines[at].text)
    or is_pasted_tag(lines[at].text)
  if is_meant { :line } else { :space }
}
