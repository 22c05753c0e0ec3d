// Sets of layers that are copies of one message, and the rules for when two sets may be one.
import ../reading/credit { Credit }
import ./layers { Corpus }

// `credits` has each different thing that's said about who wrote the message, and when. `versions`
// has the layers that would pass for copies of it, but for their time and their code.
pub data Group {
  layers: List<Int>,
  original: Int?,
  credits: List<Credit>,
  versions: List<Int> = [],
}

// A group is known by one of its layers. Those that were merged into others are left empty.
pub type Groups { pub readonly group_of: List<Int>, pub readonly all: List<Group> }
  claim every layer, group in @group_of { 0 <= group < @all.size and @all[group].layers.has(layer) }

// How many groups there are. Each merge leaves one fewer, so merging comes to an end.
pub spec fn Groups.count(self) -> Int { @all.count(group => not group.layers.is_empty()) }

pub fn Groups.new(corpus: Corpus) -> Groups {
  all = List.filled_by(corpus.layers.size, at => Group {
    layers: [at],
    original: if corpus.layers[at].is_original() { at } else { none },
    credits: if corpus.layers[at].credit is some(credit) { [credit] } else { [] },
  })

  Groups { group_of: List.filled_by(all.size, at => Int(at)), all }
}

pub fn Groups.of(self, layer: Int) -> read Group { @all[@group_of[layer]] }

// Joins the groups of two layers, whatever speaks against it.
pub fn Groups.merge(edit self, a: Int, b: Int) {
  claim @count() == (old self).count() - Int(old @group_of[a] != old @group_of[b])

  (kept, emptied) = (min(@group_of[a], @group_of[b]), max(@group_of[a], @group_of[b]))
  if kept == emptied { return }
  moved = replace(edit @all[emptied], Group { layers: [], original: none, credits: [] })
  for at, layer in moved.layers {
    invariant every each, group in @group_of {
      if moved.layers[..at].has(each) { group == kept } else { group == old @group_of[each] }
    }

    @group_of[layer] = kept
  }

  @all[kept].absorb(moved)
}

fn Group.absorb(edit self, other: Group) {
  claim @layers == old @layers + other.layers

  @layers.extend(other.layers)
  @versions.extend(other.versions)
  if @original is none { @original = other.original }
  for credit in other.credits {
    if not @credits.has(credit) { @credits.push(credit) }
  }
}

pub fn Groups.add_version(edit self, layer: Int, version: Int) {
  @all[@group_of[layer]].versions.push(version)
}

pub fn Groups.has_version(self, layer: Int, version: Int) -> Bool {
  @of(layer).versions.any(each => @group_of[each] == @group_of[version])
}

// Two pasted emails are two messages, and no message quotes itself.
pub fn Groups.can_merge(self, corpus: Corpus, a: Int, b: Int) -> Bool {
  @group_of[a] != @group_of[b]
    and (@of(a).original is none or @of(b).original is none)
    and not @is_quoted_by(corpus, a, b)
    and not @is_quoted_by(corpus, b, a)
}

pub fn Groups.is_quoted_by(self, corpus: Corpus, inner: Int, outer: Int) -> Bool {
  @of(inner).layers.any(layer => @is_inside(corpus, layer, outer))
}

// Whether this very layer is quoted by a copy of `outer`.
pub fn Groups.is_inside(self, corpus: Corpus, layer: Int, outer: Int) -> Bool {
  // A layer has a quoter at each shallower depth.
  var above = layer
  for _ in 0..corpus.layers[layer].depth {
    above = corpus.layers[above].quoter else break
    if @group_of[above] == @group_of[outer] { return true }
  }

  false
}

pub fn Group.contradicts(self, other: Group) -> Bool {
  @credits.any(ours => other.credits.any(theirs => {
    stamps_agree(ours, theirs) == false or ours.person.differs_from(theirs.person)
  }))
}

pub fn Group.has_other_time(self, other: Group) -> Bool {
  @credits.any(ours => other.credits.any(theirs => stamps_agree(ours, theirs) == false))
}

pub fn Group.shares_person(self, other: Group) -> Bool {
  @credits.any(ours => other.credits.any(theirs => ours.person.could_be(theirs.person)))
}

pub fn Group.shares_person_and_time(self, other: Group) -> Bool {
  @credits.any(ours => other.credits.any(theirs => {
    stamps_agree(ours, theirs) == true and ours.person.could_be(theirs.person)
  }))
}

fn stamps_agree(a: Credit, b: Credit) -> Bool? { (try a.stamp).agrees_with(try b.stamp) }
