// What the emails say, word by word. The claims about untangling measure it against this.
import ../reading/email { Email }
import ./word { Word, texts_on }

// A word and where it stands, without the gap before it, which another copy may fill in.
pub spec data Said { text: [u8], is_code: Bool, paste: Int, email: Int, line: Int, word: Int }

pub spec fn said(word: Word) -> Said {
  Said {
    text: word.text,
    is_code: word.is_code,
    paste: word.spot.line.paste,
    email: word.spot.line.email,
    line: word.spot.line.line,
    word: word.spot.word,
  }
}

pub spec fn said_by(words: [Word]) -> [Said] { words.map(word => said(word)) }

// Every word of every line of prose or code, in the order that they were pasted.
pub spec fn said_in(emails: [Email]) -> [Said] {
  emails.flat_map(email => said_above(email, email.lines.size))
}

pub spec fn said_above(email: Email, end: Int) -> [Said] {
  if end <= 0 { [] } else { said_above(email, end - 1) + said_on(email, end - 1) }
}

pub spec fn said_on(email: Email, at: Int) -> [Said] {
  line = email.lines.get(at) else return []
  if line.role is not :prose | :code { return [] }
  range_list(0, texts_on(line).size).map(word => Said {
    text: texts_on(line)[word],
    is_code: line.role == :code,
    paste: email.paste,
    email: email.envelope.number,
    line: at,
    word,
  })
}
