// Puts a message's words in order, when they come from several partial copies.
import ./layers { Corpus }
import ./order { keep_owners_order }
import ./repeats { Repeats }
import ./speech { said }
import ./word { Opening, Word }

// Some copy has the word `to` next after this one. `opening` is what it has between them.
data Step { to: Int, opening: Opening }

// A word of a message, and its position in the corpus.
pub data Placed { at: Int, word: Word }

pub spec fn positions(words: [Placed]) -> [Int] { words.map(placed => placed.at) }

// Whether each of these is the word that the corpus has at its position.
pub spec fn are_from(corpus: Corpus, words: [Placed]) -> Bool {
  every placed in words {
    corpus.words.get(placed.at) is some(word) and said(word) == said(placed.word)
  }
}

// `shown` has the message's words, and `layers` its copies, both with the best copy first.
pub fn weave(corpus: Corpus, repeats: Repeats, layers: [Int], shown: [Int]) -> List<Placed> {
  // No word is lost, doubled or changed, and no two words of one copy change places.
  claim is_permutation(positions(result), shown) and are_from(corpus, result)
  claim if corpus.is_in_order(shown) { corpus.is_in_order(positions(result)) }

  steps = find_steps(corpus, repeats, layers, shown)
  order = keep_owners_order(shown.map(at => corpus.layer_of_word(at)), propose_ranks(steps))
  var placed = List<Placed>()
  for i, item in order {
    invariant positions(placed) == order[..i].map(each => shown[each]) and are_from(corpus, placed)

    var word = copy corpus.words[shown[item]]

    // Another copy may show how two fragments were joined.
    if word.opening == :unknown
        and i > 0
        and steps[order[i - 1]].first_where(step => step.to == item and step.opening != :unknown)
          is some(step) {
      word.opening = step.opening
    }

    placed.push(Placed { at: shown[item], word })
  }

  placed
}

// Words are numbered here by their positions in `shown`.
fn find_steps(corpus: Corpus, repeats: Repeats, layers: [Int], shown: [Int]) -> List<List<Step>> {
  var positions = Map<Int, Int>()
  for position, at in shown { positions[at] = position }

  var steps = List.filled(shown.size, List<Step>())
  for layer in layers {
    var previous: Int? = none
    for fragment in corpus.layers[layer].fragments {
      for at in corpus.fragments[fragment].start..corpus.fragments[fragment].end {
        to = positions.get(repeats.first_origins[at]) else continue
        step = Step { to, opening: corpus.words[at].opening }
        if previous is some(from) and from != to and not steps[from].has(step) {
          steps[from].push(step)
        }

        previous = positions.get(repeats.origins[at]) else to
      }
    }
  }

  steps
}

// A word's turn comes when all the words that any copy has before it have had theirs. Where the
// copies contradict each other, or don't say, the better copy goes first.
fn propose_ranks(steps: [List<Step>]) -> List<Int> {
  var waiting_for = List.filled(steps.size, 0)
  for step in steps.flatten() { waiting_for[step.to] += 1 }
  starts = List.filled_by(steps.size, at => Int(at)).filter(at => waiting_for[at] == 0)
  var ready = Heap.of(starts, (a, b) => a < b)

  unranked = -1
  var ranks = List.filled(steps.size, unranked), first_unranked = 0, running_on: Int? = none
  for rank in 0..steps.size {
    while ranks[first_unranked] != unranked { first_unranked += 1 }
    while ready.peek() is some(top) and ranks[top] != unranked { ready.pop((a, b) => a < b) }
    next = running_on.take() else ready.peek() else first_unranked
    ranks[next] = rank
    for step in steps[next] { waiting_for[step.to] -= 1 }
    for step in steps[next] {
      if waiting_for[step.to] > 0 or ranks[step.to] != unranked { continue }
      ready.push(step.to, (a, b) => a < b)
      if running_on is none and step.opening != :unknown { running_on = step.to }
    }
  }

  ranks
}
