// Turns groups of layers into messages, each with its words in order and the evidence of who wrote
// it.
import ../reading/email { Email }
import ../reading/person { Person }
import ../reading/stamp { Stamp }
import ./grouping { parent_email, quoted_layers }
import ./groups { Groups }
import ./layers { Corpus, Layer }
import ./repeats { Repeats }
import ./speakers { Evidence, name_in }
import ./weave { Placed, weave }

// How a message is known. An `altered` one has the words that were quoted as its parent's, but
// aren't in it.
pub type Source = pasted | quoted | cited | altered

// `parent` is the position of the message that this one replies to, which is always an earlier one.
pub data Message { source: Source, evidence: Evidence, stamp: Stamp? = none, parent: Int? = none }

pub data Woven { message: Message, layers: List<Int>, words: List<Placed> }

// Returns the messages from oldest to newest. Some have no words, since only their place is known.
pub fn gather(
  emails: [Email],
  corpus: Corpus,
  by_authority: [Int],
  groups: Groups,
  repeats: Repeats,
) -> List<Woven> {
  cast = Set.of(by_authority.filter_map(layer => corpus.layers[layer].credit?.person)).keys()
  copies = by_authority
    .group_by(layer => groups.group_of[layer])
    .values()
    .sorted_by(layers => groups.group_of[layers[0]])
  parents = find_parents(emails, corpus, copies)

  var messages = List<Woven>(), altered = List<Woven>()
  for at, layers in copies {
    shown = layers.flat_map(layer => repeats.shown_words(corpus, layer))
    message = Message { ..describe(corpus, layers, cast), parent: parents[at] }
    words = weave(corpus, repeats, layers, shown.filter(word => not repeats.strays.has(word)))
    messages.push(Woven { message, layers, words })

    strays = shown.filter(word => repeats.strays.has(word))
    if strays.is_empty() { continue }
    altered.push(Woven {
      message: Message { source: :altered, evidence: Evidence {}, parent: at },
      layers: [],
      words: set_apart(weave(corpus, repeats, layers, strays)),
    })
  }

  oldest_first(messages + altered)
}

// Stray words that weren't next to each other mustn't be read as one sentence.
fn set_apart(take words: List<Placed>) -> List<Placed> {
  for i in 1..words.size {
    if words[i].at != words[i - 1].at + 1 { words[i].word.opening = :unknown }
  }

  words
}

fn describe(corpus: Corpus, layers: [Int], cast: [Person]) -> Message {
  copies = layers.map(layer => corpus.layers[layer])
  signed = copy copies.filter_map(layer => layer.signed_name).first()
  evidence = Evidence {
    sender: copy names(copies.filter(layer => layer.is_original()), cast).first(),
    credited: names(copies.filter(layer => not layer.is_original()), cast),
    signed: signed.map(name => name_in(cast, Person(name))),
  }

  source: Source = if copies[0].is_original() {
    :pasted
  } else if copies.all(layer => layer.is_cited) {
    :cited
  } else {
    :quoted
  }

  stamps = copies.filter_map(layer => layer.credit?.stamp)
  Message {
    source,
    evidence,
    stamp: copy (stamps.first_where(stamp => stamp.clock is not none) else stamps.first()),
  }
}

fn names(layers: [Layer], cast: [Person]) -> List<Text> {
  people = Set.of(layers.filter_map(layer => layer.credit?.person)).keys()
  Set.of(people.map(person => name_in(cast, person))).keys()
}

// A message's parent is what its best copy quotes first, or else what its In-Reply-To names.
fn find_parents(emails: [Email], corpus: Corpus, copies: [List<Int>]) -> List<Int?> {
  var message_of = List.filled(corpus.layers.size, 0)
  for message, layers in copies {
    for layer in layers { message_of[layer] = message }
  }

  quoted = quoted_layers(corpus)
  copies.map(layers => {
    best = corpus.layers[layers[0]]
    if layers.flat_map(layer => copy quoted[layer]).first() is some(parent) {
      return message_of[parent]
    }

    if not best.is_original() { return none }
    email = try parent_email(emails, best.email)
    message_of[try corpus.layers.find_where(layer => layer.email == email)]
  })
}

// Stamps in different zones can't be compared exactly, so a reply is never put before its parent.
fn oldest_first(take messages: List<Woven>) -> List<Woven> {
  order = List.filled_by(messages.size, at => Int(at)).sorted_by(at => {
    line = lineage(messages, at)
    times =
      line.filter_map(older => messages[older].message.stamp?.moment).map(moment => moment.ms())
    (times.max() else 0, line.size)
  })

  var positions = List.filled(messages.size, 0)
  for position, at in order { positions[at] = position }
  for at in 0..messages.size {
    parent = messages[at].message.parent.map(parent => positions[parent])
    messages[at].message.parent = if (parent else 0) < positions[at] { parent } else { none }
  }

  order.map(at => messages[at])
}

// Returns a message and its ancestors. Forged headers could make those a ring.
fn lineage(messages: [Woven], start: Int) -> List<Int> {
  var found = Set.of([start]), at = start
  while messages[at].message.parent is some(parent) and not found.has(parent) {
    found.add(parent)
    at = parent
  }

  found.keys()
}
