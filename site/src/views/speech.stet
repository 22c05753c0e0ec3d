// Draws what someone said, and who said it.
import avatar
import icons { Icon }
import extra/code_view
import ../thread/word { Word }
import ../writing/blocks { blocks }

// In a passage that's answered, the last sentence or line of code is marked.
pub view Speech(words: [Word], is_answered: Bool = false) {
  live parts = blocks(words)

  <div class="speech">
    for i, block in @parts key i {
      match block {
        :prose(text, ending) => <p>
          {text}
          if is_answered and not ending.is_empty() { <mark>{ending}</mark> } else { {ending} }
        </p>
        :code(lines) => <Listing lines={lines} is_answered={is_answered and i == @parts.size - 1}/>
      }
    }
  </div>
}

view Listing(lines: [Text], is_answered: Bool) {
  live is_patch = lines.any(line => line.starts_with("+") or line.starts_with("-"))

  <div class="listing">
    <code_view.Lines
      text={lines.join("\n")}
      language={if @is_patch { "diff" } else { "" }}
      line_numbers={false}
      marked={if is_answered { (lines.size, lines.size) } else { none }}
    />
  </div>
}

pub view Face(name: Text?) {
  if name is some(known) {
    <avatar.Avatar class="face" name={known} aria-hidden="true"/>
  } else {
    <span class="avatar face nameless" aria-hidden="true">
      <Icon name={icons.circle_question_mark}/>
    </span>
  }
}
