// Turns groups of layers into messages, each with its words in order and the evidence of who wrote
// it.
import ../reading/email { Email }
import ../reading/person { Person }
import ../reading/stamp { Stamp }
import ./grouping { parent_email, quoted_layers }
import ./groups { Groups }
import ./layers { Corpus, Layer }
import ./repeats { Repeats }
import ./speakers { Evidence, name_in }
import ./speech { said }
import ./weave { Placed, are_from, positions, weave }

// How a message is known. An `altered` one has the words that were quoted as its parent's, but
// aren't in it.
pub type Source = pasted | quoted | cited | altered

// `parent` is the position of the message that this one replies to, which is always an earlier one.
// A quotation that's in doubt is a message of its own, so that it can be named by itself. `host`
// is the message that it was quoted as part of.
pub data Message {
  source: Source,
  evidence: Evidence,
  stamp: Stamp? = none,
  parent: Int? = none,
  host: Int? = none,
}

pub data Woven { message: Message, layers: List<Int>, words: List<Placed> }

// Returns the messages from oldest to newest. Some have no words, since only their place is known.
pub fn gather(
  emails: [Email],
  corpus: Corpus,
  by_authority: [Int],
  groups: Groups,
  repeats: Repeats,
) -> List<Woven> {
  proved require is_permutation(by_authority, range_list(0, corpus.layers.size))

  // Each word that isn't a repeat is in just one message, once, and no repeat is in any.
  claim every word: Int { times_placed(result, word) == repeats.times_shown(word) }
  claim are_faithful(corpus, result)

  // No word is put in another message's mouth.
  claim every each in result { is_own(corpus, each) }

  cast = Set.of(by_authority.filter_map(layer => corpus.layers[layer].credit?.person)).keys()
  copies = by_authority
    .group_by(layer => groups.group_of[layer])
    .values()
    .sorted_by(layers => groups.group_of[layers[0]])
  message_of = number_layers(corpus, copies)
  parents = find_parents(emails, corpus, copies, message_of)
  shares = share_out(corpus, repeats.shown_words(corpus, by_authority), message_of, copies.size)

  var messages = List<Woven>(), altered = List<Woven>()
  for at, layers in copies {
    invariant are_faithful(corpus, messages) and are_faithful(corpus, altered)
    invariant every each in messages { is_own(corpus, each) }
    invariant every each in altered { is_own(corpus, each) }
    invariant every word: Int {
      times_placed(messages, word) + times_placed(altered, word)
        == shares[..at].sum(share => share.count_of(word))
    }

    (own, strays) = split_strays(corpus, repeats, shares[at])
    prove every word in own { corpus.copy_of(word) is some(layer) and layers.has(layer) }
    message = Message { ..describe(corpus, layers, cast), parent: parents[at] }
    messages.push(Woven { message, layers, words: weave(corpus, repeats, layers, own) })

    if strays.is_empty() { continue }
    altered.push(Woven {
      message: Message { source: :altered, evidence: Evidence {}, parent: at },
      layers: [],
      words: set_apart(weave(corpus, repeats, layers, strays)),
    })
  }

  oldest_first(messages + altered)
}

pub spec fn times_placed(woven: [Woven], word: Int) -> Int {
  woven.sum(each => positions(each.words).count_of(word))
}

// Each message has only words of the corpus, and has those of any one copy in that copy's order.
pub spec fn are_faithful(corpus: Corpus, woven: [Woven]) -> Bool {
  every each in woven {
    are_from(corpus, each.words) and corpus.is_in_order(positions(each.words))
  }
}

// A message has only words that were found in its own copies, unless nobody is named for it.
spec fn is_own(corpus: Corpus, woven: Woven) -> Bool {
  woven.message.evidence == (Evidence {}) or every placed in woven.words {
    corpus.copy_of(placed.at) is some(layer) and woven.layers.has(layer)
  }
}

// Returns the position in `copies` of each layer's message.
fn number_layers(corpus: Corpus, copies: [List<Int>]) -> List<Int> {
  proved require every layer in 0..corpus.layers.size {
    any layers in copies { layers.has(layer) }
  }

  claim every layer, message in result { copies.get(message) is some(own) and own.has(layer) }

  var message_of = List.filled(corpus.layers.size, 0)
  for message, layers in copies {
    invariant are_numbered(copies, message_of, message)

    for layer in layers { message_of[layer] = message }
  }

  message_of
}

// Whether each layer of the first `done` messages has the number of a message that it's a copy of.
spec fn are_numbered(copies: [List<Int>], message_of: [Int], done: Int) -> Bool {
  every message, layers in copies {
    message >= done or every layer in layers {
      message_of.get(layer) is some(found) and copies.get(found) is some(own) and own.has(layer)
    }
  }
}

// Gives each word to the message that its layer is a copy of.
fn share_out(corpus: Corpus, words: [Int], message_of: [Int], messages: Size) -> List<List<Int>> {
  proved require corpus.is_in_order(words)
  claim result.size == messages and every share in result { corpus.is_in_order(share) }
  claim every word: Int {
    result.sum(share => share.count_of(word)) == words.count_of(word)
  }

  claim every message, share in result {
    every word in share {
      corpus.copy_of(word) is some(layer) and message_of.get(layer) == message
    }
  }

  var shares = List.filled(messages, List<Int>())
  for at, word in words {
    invariant every share in shares {
      corpus.is_in_order(share) and every each in share { words[..at].has(each) }
    }

    invariant every each: Int {
      shares.sum(share => share.count_of(each)) == words[..at].count_of(each)
    }

    shares[message_of[corpus.layer_of_word(word)]].push(word)
  }

  shares
}

// Returns the words that are their message's own, and then the strays.
fn split_strays(corpus: Corpus, repeats: Repeats, words: [Int]) -> (List<Int>, List<Int>) {
  proved require corpus.is_in_order(words)
  claim every word in result.0 { words.has(word) }
  claim corpus.is_in_order(result.0) and corpus.is_in_order(result.1)
  claim every word: Int {
    result.0.count_of(word) + result.1.count_of(word) == words.count_of(word)
  }

  (
    words.filter(word => not repeats.strays.has(word)),
    words.filter(word => repeats.strays.has(word)),
  )
}

// Stray words that weren't next to each other mustn't be read as one sentence.
fn set_apart(take words: List<Placed>) -> List<Placed> {
  claim positions(result) == positions(old words)
  claim every i, placed in result { said(placed.word) == said(old words[i].word) }

  for i in 1..words.size {
    if words[i].at != words[i - 1].at + 1 { words[i].word.opening = :unknown }
  }

  words
}

fn describe(corpus: Corpus, layers: [Int], cast: [Person]) -> Message {
  copies = layers.map(layer => corpus.layers[layer])
  signed = copy copies.filter_map(layer => layer.signed_name).first()
  credits = copies.filter_map(layer => layer.credit)
  evidence = Evidence {
    sender: copy names(copies.filter(layer => layer.is_original()), cast).first(),
    credited: names(copies.filter(layer => not layer.is_original()), cast),
    signed: signed.map(name => name_in(cast, Person(name))),
    is_guess: not credits.is_empty() and credits.all(credit => credit.is_guess),
  }

  source: Source = if copies[0].is_original() {
    :pasted
  } else if copies.all(layer => layer.is_cited) {
    :cited
  } else {
    :quoted
  }

  stamps = credits.filter_map(credit => credit.stamp)
  Message {
    source,
    evidence,
    stamp: copy (stamps.first_where(stamp => stamp.clock is not none) else stamps.first()),
  }
}

fn names(layers: [Layer], cast: [Person]) -> List<Text> {
  people = Set.of(layers.filter_map(layer => layer.credit?.person)).keys()
  Set.of(people.map(person => name_in(cast, person))).keys()
}

// A message's parent is what its best copy quotes first, or else what its In-Reply-To names.
fn find_parents(
  emails: [Email],
  corpus: Corpus,
  copies: [List<Int>],
  message_of: [Int],
) -> List<Int?> {
  quoted = quoted_layers(corpus)
  copies.map(layers => {
    best = corpus.layers[layers[0]]
    if layers.flat_map(layer => copy quoted[layer]).first() is some(parent) {
      return message_of[parent]
    }

    if not best.is_original() { return none }
    email = try parent_email(emails, best.email)
    message_of[try corpus.layers.find_where(layer => layer.email == email)]
  })
}

// Stamps in different zones can't be compared exactly, so a reply is never put before its parent.
fn oldest_first(take messages: List<Woven>) -> List<Woven> {
  claim every word: Int {
    times_placed(result, word) == times_placed(old messages, word)
  }

  claim every each in result {
    any other in old messages { is_same_message(each, other) }
  }

  order = List.filled_by(messages.size, at => Int(at)).sorted_by(at => {
    line = lineage(messages, at)
    times =
      line.filter_map(older => messages[older].message.stamp?.moment).map(moment => moment.ms())
    (times.max() else 0, line.size)
  })

  var positions = List.filled(messages.size, 0)
  for position, at in order { positions[at] = position }
  for at in 0..messages.size {
    parent = messages[at].message.parent.map(parent => positions[parent])
    messages[at].message.parent = if (parent else 0) < positions[at] { parent } else { none }
  }

  order.map(at => messages[at])
}

spec fn is_same_message(a: Woven, b: Woven) -> Bool {
  identical(a.words, b.words)
    and identical(a.layers, b.layers)
    and identical(a.message.evidence, b.message.evidence)
}

// Returns a message and its ancestors. Forged headers could make those a ring.
fn lineage(messages: [Woven], start: Int) -> List<Int> {
  var found = Set.of([start]), at = start
  while messages[at].message.parent is some(parent) and not found.has(parent) {
    found.add(parent)
    at = parent
  }

  found.keys()
}
