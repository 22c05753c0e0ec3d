// Holds the untangler to its rules on threads that mix the habits of list mail.
import ../thread/conversation
import ../testing/helpers { pick, speakers_of, thread_of }
import ../thread/thread { Thread }
import ./lists { Habit, Paragraph, Post, invent }

// One word of the conversation, as a reader sees it.
data Shown { text: Text, is_code: Bool, speaker: Text, passage: Int }

// A thread, and what the page makes of the posts that were pasted.
data Trial { posts: List<Post>, pasted: List<Post>, untangled: Thread, shown: List<Shown> }

fn run(seed: Int, habits: [Habit]) -> Trial {
  posts = invent(seed, 2 + seed % 6, habits)
  pasted = with_originals(pick(seed, posts), posts)
  untangled = thread_of(pasted.map(post => copy post.text))
  names = speakers_of(untangled)
  shown = conversation.arrange(untangled).flat_map(turn => {
    speaker = names[untangled.passages[turn.passage].message].label()
    untangled.passages[turn.passage].words.map(word => {
      Shown { text: word.text, is_code: word.is_code, speaker, passage: turn.passage }
    })
  })

  Trial { posts, pasted, untangled, shown }
}

// Only a whole copy can show that a long line was wrapped, so this adds the post that has one.
fn with_originals(take picked: List<Post>, posts: [Post]) -> List<Post> {
  var at = 0
  while at < picked.size {
    for paragraph in copy picked[at].paragraphs {
      if paragraph.spill is not none and not picked.has(posts[paragraph.message]) {
        picked.push(posts[paragraph.message])
      }
    }

    at += 1
  }

  picked
}

// Every paragraph of speech that's in some pasted post, once.
fn Trial.written(self) -> List<Paragraph> {
  all = @pasted.flat_map(post => post.paragraphs.filter(each => each.is_speech()))
  Map.of(all, each => (each.id, copy each)).values()
}

// Where each word of the invented prose is shown. No two of those are alike.
fn Trial.positions(self) -> Map<Text, Int> {
  var positions = Map<Text, Int>()
  for at, word in @shown { positions[word.text] = at }
  positions
}

fn Trial.is_in_order(self) -> Bool {
  positions = @positions()
  @pasted.all(post => {
    post.paragraphs
      .filter(each => each.kind == :prose)
      .group_by(each => each.message)
      .all((_, own) => {
        own.flat_map(each => each.words()).map(word => positions[word]).is_sorted()
      })
  })
}

// A test's first inputs are small, so it draws the habits that are left out.
fn all_but(left_out: [Habit]) -> List<Habit> { Habit.all.filter(habit => not left_out.has(habit)) }

test "whatever habits a thread mixes, each word is shown once, exactly and as its writer's" (
  seed: u32,
  left_out: List<Habit>,
) {
  trial = run(seed, all_but(left_out.first_items(4).list() + [Habit.confusable_remarks]))
  expected = trial.written().flat_map(each => {
    each.words().map(word => (copy trial.posts[each.message].writer, copy word, each.kind == :code))
  })

  expect trial.shown.map(word => (copy word.speaker, copy word.text, word.is_code)).sorted()
    == expected.sorted()
  expect trial.is_in_order()
}

test "whatever habits a thread mixes, each pasted answer is under the words that it answers" (
  seed: u32,
  left_out: List<Habit>,
) {
  trial = run(seed, all_but(left_out.first_items(4).list() + [Habit.confusable_remarks]))
  positions = trial.positions()
  for post in trial.pasted {
    for at, answer in post.paragraphs {
      if answer.depth > 0 or answer.kind != :prose or answer.under is none { continue }
      above = post.paragraphs[at - 1]
      if above.id != answer.under or above.depth == 0 { continue }
      link = trial.untangled.passages[trial.shown[positions[answer.words()[0]]].passage].link
      :answers(passage) = link else panic("an answer isn't linked")
      last = trial.shown.last_where(word => word.passage == passage) else panic("an empty passage")
      expect last.text == above.words().last() and last.speaker == trial.posts[above.message].writer
    }
  }
}

test "where alike remarks can't be told apart, nothing else is lost or put under a wrong name" (
  seed: u32,
  left_out: List<Habit>,
) {
  trial = run(seed, all_but(left_out.first_items(4)))
  written = trial.written()
  expect trial.is_in_order()
  for each in written {
    for word in each.words() {
      times_written = written.sum(other => other.words().count(theirs => theirs == word))
      times_shown = trial.shown.count(shown => shown.text == word)

      // A few words can honestly occur twice, so they aren't folded once they've lost their place.
      expect times_shown >= 1 and (times_shown <= times_written or each.lines == ["Same here."])
    }
  }

  for word in trial.shown {
    writers = written
      .filter(each => each.words().has(word.text))
      .map(each => copy trial.posts[each.message].writer)
    expect not writers.is_empty() and (writers.has(word.speaker) or word.speaker == "Unattributed")
  }
}
