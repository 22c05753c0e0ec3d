// Works out which layers are copies of one message, going from the best evidence to the weakest.
import ../reading/email { Email }
import ./groups { Groups }
import ./layers { Corpus }
import ./overlaps { Overlap }
import ./tokens { Tokens }
import ./versions

type Grouping {
  emails: [Email],
  corpus: read Corpus,
  tokens: read Tokens,
  groups: Groups,
  // Each email's own layer.
  originals: List<Int>,
}

pub fn group(emails: [Email], corpus: Corpus, tokens: Tokens) -> Groups {
  originals = List
    .filled_by(corpus.layers.size, at => Int(at))
    .filter(layer => corpus.layers[layer].is_original())
  var grouping = Grouping { emails, corpus, tokens, groups: Groups(corpus), originals }
  grouping.join_double_pastes()
  grouping.join_by_text()
  for (a, b) in corpus.copies { _ = grouping.join_if_consistent(a, b) }
  grouping.join_by_credit()
  loop {
    decreases grouping.groups.count()

    if not grouping.join_by_place() { break }
  }

  grouping.groups
}

fn Grouping.join_double_pastes(edit self) {
  bodies = @emails.map(email => email.envelope.body.words().list())
  for later in 0..@emails.size {
    for earlier in 0..later {
      (a, b) = (@originals[earlier], @originals[later])
      is_same = if @emails[earlier].envelope.id is some(id)
          and @emails[later].envelope.id is some(other) {
        id == other
      } else {
        bodies[earlier] == bodies[later] and not @groups.of(a).contradicts(@groups.of(b))
      }

      if is_same { @join_unless_versions(a, b) }
    }
  }
}

// Two versions of a patch match a quotation equally, and so do a line and its correction. So a
// matching credit goes first, and one that speaks against the match goes last.
fn Grouping.join_by_text(edit self) {
  found = overlaps.find(@corpus, @tokens).sorted_by(overlap => {
    (a, b) = (overlap.copy_layer, overlap.source)
    (not @is_vouched_for(a, b), @groups.of(a).contradicts(@groups.of(b)), -overlap.shared)
  })

  for overlap in found {
    (a, b) = (overlap.copy_layer, overlap.source)
    if @groups.group_of[a] == @groups.group_of[b] { continue }
    is_likely = overlap.is_suggestive(@corpus)
      or @is_short_copy(overlap)
      or overlap.dovetails(@corpus, @tokens)
      or overlap.has_whole_paragraph(@corpus, @tokens)
    if not is_likely or not @groups.can_merge(@corpus, a, b) { continue }
    if not @groups.of(a).contradicts(@groups.of(b)) {
      @groups.merge(a, b)
    } else if @groups.of(a).original is none and overlap.is_decisive(@corpus, @tokens) {
      // A copy that has been found in a pasted email shows nothing more by being elsewhere too.
      @join_unless_versions(a, b)
    }
  }
}

fn Grouping.join_unless_versions(edit self, a: Int, b: Int) {
  if @groups.has_version(a, b) { return }
  if versions.are_two(@corpus, @tokens, @groups.of(a), @groups.of(b)) {
    @groups.add_version(a, b)
  } else {
    @groups.merge(a, b)
  }
}

// A few words in common could be chance, unless they have the same writer or are whole paragraphs.
fn Grouping.is_short_copy(self, overlap: Overlap) -> Bool {
  if overlap.shared < overlap.size { return false }
  if @groups.of(overlap.copy_layer).shares_person(@groups.of(overlap.source)) { return true }
  theirs = @tokens.paragraphs(@corpus, overlap.source)
  @tokens.paragraphs(@corpus, overlap.copy_layer).all(paragraph => theirs.has(paragraph))
}

fn Grouping.is_vouched_for(self, layer: Int, source: Int) -> Bool {
  is_parent =
    @corpus.layers[layer].depth == 1 and @replied_to(@corpus.layers[layer].email) == source
  is_parent or @groups.of(layer).shares_person_and_time(@groups.of(source))
}

// Returns the original that an email's In-Reply-To names.
fn Grouping.replied_to(self, email: Int) -> Int? { @originals[try parent_email(@emails, email)] }

pub fn parent_email(emails: [Email], email: Int) -> Int? {
  id = try emails[email].envelope.reply_to
  emails.find_where(other => other.envelope.id == id)
}

// This catches copies that were trimmed to different parts, and quotations too short to tell by.
fn Grouping.join_by_credit(edit self) {
  leaders = Set.of(@groups.group_of).keys()
  for i, a in leaders {
    for b in leaders[..i] {
      if @groups.of(a).shares_person_and_time(@groups.of(b)) { _ = @join_if_consistent(a, b) }
    }
  }

  for layer in leaders {
    for original in copy @originals {
      is_likely =
        @groups.of(layer).shares_person(@groups.of(original)) or @has_same_text(layer, original)
      if is_likely and not @corpus.layers[layer].fragments.is_empty() {
        _ = @join_if_consistent(layer, original)
      }
    }
  }
}

fn Grouping.has_same_text(self, a: Int, b: Int) -> Bool {
  (ours, theirs) = (@corpus.layers[a].fragments, @corpus.layers[b].fragments)
  ours.size == 1
    and theirs.size == 1
    and @tokens.of_fragment(@corpus, ours[0]) == @tokens.of_fragment(@corpus, theirs[0])
}

// What two copies of a message quote is one message too, and so is what an In-Reply-To names.
// Returns whether anything was joined, since that can tell more about the next layer in.
fn Grouping.join_by_place(edit self) -> Bool {
  claim @groups.count() + Int(result) <= (old @groups).count()

  quoted = quoted_layers(@corpus)
  var has_joined = false
  for leader in Set.of(@groups.group_of) {
    members = copy @groups.of(leader).layers
    if members.any(layer => quoted[layer].size > 1) {
      if @join_by_opening(members.map(layer => copy quoted[layer])) { has_joined = true }
      continue
    }

    var parents = members.filter_map(layer => copy quoted[layer].first())
    if @groups.of(leader).original is some(original)
        and @replied_to(@corpus.layers[original].email) is some(parent) {
      parents.push(parent)
    }

    for parent in parents {
      if @join_if_consistent(parents[0], parent) { has_joined = true }
    }
  }

  has_joined
}

// Where a message quotes several others, their places don't tell them apart, but their first words
// do. `quoted` has the layers that each of its copies quotes.
fn Grouping.join_by_opening(edit self, quoted: [List<Int>]) -> Bool {
  claim @groups.count() + Int(result) <= (old @groups).count()

  var known = Map<List<Int>, Int>(), has_joined = false
  for layers in quoted {
    openings = layers.filter_map(layer => {
      (@tokens.of_fragment(@corpus, try @corpus.layers[layer].fragments.first()).list(), layer)
    })

    for (opening, layer) in openings {
      if known.get(opening) is some(other) and @join_if_consistent(other, layer) {
        has_joined = true
      }
    }

    for (opening, layer) in openings { _ = known.get_or_insert(opening, layer) }
  }

  has_joined
}

// Lists the layers that each layer replies to directly.
pub fn quoted_layers(corpus: Corpus) -> List<List<Int>> {
  var quoted = List.filled(corpus.layers.size, List<Int>())
  for at, layer in corpus.layers {
    if layer.quoter is some(quoter) and not layer.is_cited { quoted[quoter].push(at) }
  }

  quoted
}

// Evidence that isn't the text itself counts only if nothing speaks against it.
fn Grouping.join_if_consistent(edit self, a: Int, b: Int) -> Bool {
  claim @groups.count() + Int(result) <= (old @groups).count()

  is_consistent = @groups.can_merge(@corpus, a, b)
    and not @groups.of(a).contradicts(@groups.of(b))
    and @fits_original(a, b)
    and @fits_original(b, a)
  if is_consistent { @groups.merge(a, b) }
  is_consistent
}

// The patches of a series are sent in the same minute, so a quotation has to be in the pasted one.
fn Grouping.fits_original(self, layer: Int, other: Int) -> Bool {
  original = @groups.of(other).original else return true
  fragments = @groups.of(layer).layers.flat_map(member => copy @corpus.layers[member].fragments)
  fragments.is_empty()
    or fragments.any(fragment => @tokens.has_paragraphs_of(@corpus, original, fragment))
}
