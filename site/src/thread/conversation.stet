// Lays passages out as a conversation, with each answer under what it answers.
import ./order { keep_owners_order }
import ./passages
import ./thread { Thread }

// `level` is how far the turn is indented, and is 0 where an exchange begins. `under` is the
// passage that it responds to. A displaced turn couldn't go there, since that would reorder its
// message.
pub data Turn { passage: Int, level: Int = 0, under: Int? = none, is_displaced: Bool = false }

// The words that go between a turn's speaker and the speaker of the passage that it's under.
pub fn Turn.relation(self, thread: Thread) -> Str {
  if thread.message_of(@passage).source == :altered { return "quoted as" }
  match thread.passages[@passage].link {
    :answers(_) => if @is_displaced { "going back to" } else { "answering" }
    :cited_by(_) => "cited by"
    :opens => "replying to"
    :continues => "still to"
  }
}

pub fn arrange(thread: Thread) -> List<Turn> {
  // Every passage is shown, and only once.
  claim is_permutation(result.map(turn => turn.passage), range_list(0, thread.passages.size))

  // The passages of a message are shown in the order that they were written.
  claim every later in 0..result.size {
    every earlier in 0..later {
      (a, b) = (result[earlier].passage, result[later].passage)
      thread.passages[a].message != thread.passages[b].message or a <= b
    }
  }

  // A quotation in doubt keeps its place in the message that it may be part of.
  claim every later in 0..result.size {
    every earlier in 0..later {
      (a, b) = (result[earlier].passage, result[later].passage)
      thread.host_of(a) != thread.host_of(b) or a <= b
    }
  }

  walk = walk_replies(thread)
  hosts = List.filled_by(thread.passages.size, passage => thread.host_of(passage))
  order = keep_owners_order(hosts, walk.ranks)
  order.map(passage => Turn { ..walk.turns[passage], passage })
}

pub fn exchanges(turns: [Turn]) -> List<List<Turn>> {
  claim passages.joined(result) == turns

  var starts = Set<Int>()
  for at, turn in turns {
    if turn.level == 0 { starts.add(at) }
  }

  passages.cut(turns, starts)
}

// Returns the passage that each one goes under.
fn find_parents(thread: Thread) -> List<Int?> {
  var last_passages = Map<Int, Int>(), first_answers = Map<Int, Int>()
  for at, passage in thread.passages {
    last_passages[thread.host_of(at)] = at
    if passage.link is :answers(target) and thread.message_of(target).source != :cited {
      _ = first_answers.get_or_insert(thread.host_of(at), target)
    }
  }

  var parents = List<Int?>()
  for at, passage in thread.passages {
    parents.push(match passage.link {
      :answers(target) | :cited_by(target) => target
      :continues => parents[at - 1]
      // Words that come before any quotation go with the first answer, or reply to the whole
      // message.
      :opens => copy first_answers.get(thread.host_of(at))
        else end_of_parent(thread, thread.host_of(at), last_passages)
    })
  }

  parents
}

fn end_of_parent(thread: Thread, message: Int, last_passages: Map<Int, Int>) -> Int? {
  var at = message
  while thread.messages[at].parent is some(parent) {
    if last_passages.get(parent) is some(passage) { return passage }
    at = parent
  }

  none
}

// A depth-first walk of the replies. Both lists have an entry for each passage.
type Walk { turns: List<Turn>, ranks: List<Int> }

const unvisited = -1

fn walk_replies(thread: Thread) -> Walk {
  parents = find_parents(thread)
  var replies = List.filled(parents.size, List<Int>())
  for passage, parent in parents {
    if parent is some(above) { replies[above].push(passage) }
  }

  var turns = List.filled_by(parents.size, passage => Turn { passage, under: parents[passage] })
  var ranks = List.filled(parents.size, unvisited), waiting = Set<Int>(), rank = 0

  // Passages that answer each other in a ring have no root, so every passage is tried in the end.
  everything = List.filled_by(parents.size, passage => Int(passage))
  var stack = (everything.filter(passage => parents[passage] is none) + everything).reversed()
  while stack.pop() is some(passage) {
    if ranks[passage] != unvisited { continue }
    if thread.has_previous(passage) and ranks[passage - 1] == unvisited {
      waiting.add(passage)
      continue
    }

    ranks[passage] = rank
    rank += 1
    if waiting.has(passage + 1) {
      turns[passage + 1].level = turns[passage].level
      turns[passage + 1].is_displaced = parents[passage + 1] != parents[passage]
      stack.push(passage + 1)
    }

    level = reply_level(turns[passage], replies)
    for reply in reverse replies[passage] {
      if ranks[reply] == unvisited { turns[reply].level = level }
      stack.push(reply)
    }
  }

  Walk { turns, ranks }
}

// A plain back-and-forth reads best flat, so replies are indented only where the talk branches.
fn reply_level(turn: Turn, replies: [List<Int>]) -> Int {
  is_only_reply = turn.under is some(above) and replies[above].size == 1
  is_flat =
    is_only_reply and replies[turn.passage].size == 1 and not turn.is_displaced and turn.level > 0
  if is_flat { turn.level } else { turn.level + 1 }
}
