// A reply is trimmed and answered, and then invented emails come and go around it.
import random
import test_tabs { BrowserTab, css, open_tab }
import ../testing/arguments { Habits, invent, words_in }
import ../testing/pages { peek_at_reply }

with test_tabs

// Drawing code would move this test to Chromium, so its lines are made sentences.
fn as_prose(text: Str) -> Text {
  text.lines()
    .map(line => line.words().list().join(" ").replace(" = ", " ").replace(" ;", "."))
    .join("\n")
}

fn words_at(tab: BrowserTab, selector: Str) -> List<Text> {
  words_in(tab.texts(css(selector)).join(" "))
}

test "as emails come and go, the reply has every kept word, no other of its pieces, and each answer in place" {
  set_time_limit(120s)
  seed = each(0..8)
  habits = Habits { rewraps: seed % 2 == 0, drops_attributions: true, drops_headers: true }
  var rng = random.new(seed), emails = invent(seed, 4, habits).map(email => as_prose(email.text))
  rng.shuffle(edit emails)
  tab = open_tab("/")
  tab.paste(css(".page"), emails[0])
  passages = tab.count(css(".pick"))
  for passage in 0..passages { tab.click(css("#passage-{passage} .pick input")) }
  tab.click("Write the reply")
  var answered = List<Text>()
  for passage in 0..passages {
    for number in 1..=tab.count(css("#pieces-{passage} .piece")) {
      piece = "#pieces-{passage} .piece:nth-child({number})"
      if rng.below(2) == 0 {
        tab.click(css("{piece} input"))
      } else {
        last = copy words_at(tab, "{piece} .prose").reversed()[0]
        tab.click(css("{piece} button"))
        tab.type(css("{piece} textarea"), "On-{last}")
        answered.push(last)
      }
    }
  }

  (kept, left_out) =
    (words_at(tab, ".piece:not(.left-out) .prose"), words_at(tab, ".left-out .prose"))
  tab.click("Conversation")
  for step in 1..=5 {
    match step {
      1..=3 => tab.paste(css(".page"), emails[step])
      4 => tab.click(css(".pastes li:first-child button"))
      else => tab.click("Undo")
    }

    (text, shown) = (peek_at_reply(tab), words_at(tab, ".speech p"))
    quoted = words_in(text)
    expect kept.filter(word => shown.has(word) and not quoted.has(word)) == []
    expect left_out.filter(word => quoted.has(word)) == []
    for word in answered {
      expect text.contains("{word}.\n\nOn-{word}\n") == shown.has(word)
    }
  }
}
