// From the stages' claims, which are about positions in the corpus, to those about words.
part of thread

spec fn all_placed(woven: [Woven]) -> [Placed] { woven.flat_map(each => each.words) }

proof fn flattened(corpus: Corpus, woven: [Woven]) {
  require are_faithful(corpus, woven)
  claim are_from(corpus, all_placed(woven))
  claim woven_words(woven) == all_placed(woven).map(placed => placed.word)
  claim every word: Int {
    positions(all_placed(woven)).count_of(word) == times_placed(woven, word)
  }

  if woven.size > 0 { flattened(corpus, woven[..woven.size - 1]) }
}

// How many of the words that were placed are `word`, and come from before `end`.
spec fn count_before(all: [Placed], word: Said, end: Int) -> Int {
  all.count(placed => placed.at < end and identical(said(placed.word), word))
}

proof fn count_one_more(corpus: Corpus, all: [Placed], word: Said, at: Int) {
  require are_from(corpus, all) and 0 <= at < corpus.words.size
  claim count_before(all, word, at + 1)
    == count_before(all, word, at)
      + if identical(said(corpus.words[at]), word) { positions(all).count_of(at) } else { 0 }

  if all.size > 0 { count_one_more(corpus, all[..all.size - 1], word, at) }
}

proof fn count_at_most(corpus: Corpus, all: [Placed], word: Said, end: Int) {
  require are_from(corpus, all) and 0 <= end <= corpus.words.size
  require every at: Int { positions(all).count_of(at) <= 1 }
  claim count_before(all, word, end) <= said_by(corpus.words[..end]).count_of(word)

  if end > 0 {
    count_at_most(corpus, all, word, end - 1)
    count_one_more(corpus, all, word, end - 1)
  }
}

proof fn count_all(corpus: Corpus, all: [Placed], word: Said) {
  require are_from(corpus, all)
  claim said_by(all.map(placed => placed.word)).count_of(word)
    == count_before(all, word, corpus.words.size)

  if all.size > 0 { count_all(corpus, all[..all.size - 1], word) }
}

proof fn none_made_up(corpus: Corpus, repeats: Repeats, woven: [Woven]) {
  require are_faithful(corpus, woven)
  require every word: Int { times_placed(woven, word) == repeats.times_shown(word) }
  claim every word: Said {
    said_by(woven_words(woven)).count_of(word) <= said_by(corpus.words).count_of(word)
  } by {
    count_all(corpus, all_placed(woven), word)
    count_at_most(corpus, all_placed(woven), word, corpus.words.size)
  }

  flattened(corpus, woven)
}

proof fn is_placed(corpus: Corpus, repeats: Repeats, woven: [Woven], at: Int) {
  require are_faithful(corpus, woven)
    and 0 <= at < corpus.words.size
    and repeats.origins.get(at) == at
  require every word: Int { times_placed(woven, word) == repeats.times_shown(word) }
  claim any other in woven_words(woven) { said(other) == said(corpus.words[at]) }

  flattened(corpus, woven)
}

// Reading a word as code only adds to its parts.
proof fn part_of_code(text: Str, is_code: Bool) {
  claim every part in parts_of(text, is_code) { parts_of(text, true).has(part) }
}

proof fn token_is_part(words: [Word], tokens: Tokens, token: Int) {
  require tokens.spell(words) and 0 <= token < tokens.ids.size
  claim any part in parts_of(words[tokens.word_of[token]].text, true) {
    tokens.spellings.get(tokens.ids[token]) == part
  }

  at = tokens.word_of[token]
  (word, offset) = (words[at], token - tokens.starts[at])
  part_of_code(word.text, word.is_code)
  prove parts_of(word.text, true).get(offset) == tokens.spellings.get(tokens.ids[token])
    or parts_of(word.text, word.is_code).get(offset) == tokens.spellings.get(tokens.ids[token])
}

proof fn part_is_token(words: [Word], tokens: Tokens, at: Int, part: Text) {
  require tokens.spell(words) and 0 <= at < words.size
  require parts_of(words[at].text, words[at].is_code).has(part)
  claim any token in 0..tokens.ids.size { tokens.spellings.get(tokens.ids[token]) == part }

  word = words[at]
  part_of_code(word.text, word.is_code)
  (i, k) = (
    parts_of(word.text, word.is_code).find(part) else 0,
    parts_of(word.text, true).find(part) else 0,
  )
  prove (tokens.ids.get(tokens.starts[at] + i) is some(id) and tokens.spellings.get(id) == part)
    or (tokens.ids.get(tokens.starts[at] + k) is some(other)
      and tokens.spellings.get(other) == part)
}

proof fn part_is_shown(
  corpus: Corpus,
  tokens: Tokens,
  repeats: Repeats,
  woven: [Woven],
  token: Int,
) {
  require tokens.spell(corpus.words)
    and repeats.shows_every_token(tokens)
    and are_faithful(corpus, woven)
  require every word: Int { times_placed(woven, word) == repeats.times_shown(word) }
  require 0 <= token < tokens.ids.size
  claim any other in woven_words(woven) {
    any part in parts_of(other.text, true) { tokens.spellings.get(tokens.ids[token]) == part }
  }

  prove any shown in 0..tokens.ids.size { repeats.shows(tokens, token, shown) }
  prove every shown in 0..tokens.ids.size {
    if repeats.shows(tokens, token, shown) {
      any other in woven_words(woven) {
        any part in parts_of(other.text, true) { tokens.spellings.get(tokens.ids[token]) == part }
      }
    }
  } by {
    at = tokens.word_of[shown]
    is_placed(corpus, repeats, woven, at)
    token_is_part(corpus.words, tokens, shown)
  }
}

proof fn none_lost(corpus: Corpus, tokens: Tokens, repeats: Repeats, woven: [Woven]) {
  require tokens.spell(corpus.words)
    and repeats.shows_every_token(tokens)
    and are_faithful(corpus, woven)
  require every word: Int { times_placed(woven, word) == repeats.times_shown(word) }
  claim every word: Word {
    if said_by(corpus.words).has(said(word)) { is_accounted_for(word, woven_words(woven)) }
  }

  prove every at, word in corpus.words {
    every part in parts_of(word.text, word.is_code) {
      any other in woven_words(woven) { parts_of(other.text, true).has(part) }
    }
  } by {
    part_is_token(corpus.words, tokens, at, part)
    prove every token in 0..tokens.ids.size {
      any other in woven_words(woven) {
        any each in parts_of(other.text, true) { tokens.spellings.get(tokens.ids[token]) == each }
      }
    } by {
      part_is_shown(corpus, tokens, repeats, woven, token)
    }
  }
}
