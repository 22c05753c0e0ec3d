import codec
import json
import test_tabs { BrowserTab, css, open_tab }
import ../reading/decoding
import ../testing/emails { ann_header, bo_header, lock_answer, lock_question }
import ../testing/helpers { bodies }
import ../testing/pages { add, drop_file, open_with, speakers, speeches }

with test_tabs

const whole: List<Text> = ["The reader takes no lock. Is that bad?", "Very.", "Shall I fix it?"]

test "a related email fills in what was trimmed, and all of it outlasts a reload" {
  tab = open_with(lock_answer)
  expect speeches(tab) == whole[..2] and tab.texts(css("h1")) == ["No subject"]
  add(tab, lock_question)
  tab.reload()
  expect speeches(tab) == whole and tab.texts(css("h1")) == ["Locks"]
  expect tab.texts(css(".summary")) == ["2 messages found in 2 emails"]
  expect tab.texts(css(".pastes div > span")) == ["Bo", "Ann"]
  expect tab.texts(css(".pastes small")) == ["4 lines, 1 deep", "3 lines, 0 deep"]
}

test "a paste with nothing to read, or one that's already here, is refused and stays in the form" {
  tab = open_with("  ")
  expect tab.texts(css(".alert")) == ["Paste an email first."]
  tab.type("Email", "From: Ann\nContent-Type: text/html\n\n<p>Hello</p>")
  expect tab.count(css(".alert")) == 0
  tab.click("Untangle")
  expect tab.has_text(css(".alert"), "no plain text")

  tab.type("Email", lock_answer)
  tab.click("Untangle")
  add(tab, "{lock_answer}\n")
  expect tab.texts(css(".alert")) == ["That's already here."]
    and tab.value("Email") == "{lock_answer}\n"
  tab.click("Cancel")
  expect tab.count(css(".pastes li")) == 1
}

test "an email can be pasted anywhere on the page" {
  tab = open_with(lock_answer)
  tab.paste(css("h1"), lock_question)
  expect speeches(tab) == whole
}

test "a dropped mbox is read, even in Latin-1, but a picture isn't" {
  tab = open_tab("/")
  tab.add_file("cat.png", "image/png", [137, 80, 0, 71])
  tab.drop_files(css(".page"), ["cat.png"])
  expect tab.is_visible("cat.png isn't a text file.")

  separator = "From x Tue Mar  3 09:14:02 2026\nDate: 3 March 2026\n"
  drop_file(tab, "t.mbox", concat([
    "{separator}{lock_question}\n\n{separator}{lock_answer} Caf",
    [0xe9],
  ]))
  expect speeches(tab) == [whole[0], "Very. Café", whole[2]]
  expect tab.texts(css(".pastes div > span")) == ["Ann and 1 more"]
}

test "a removal can be undone, even of the last email" {
  tab = open_with(lock_answer)
  tab.click("Remove Bo")
  expect tab.is_visible("Try an example")
  tab.click("Undo")
  expect speeches(tab) == whole[..2]
}

test "starting over asks first, and leaves nothing to undo" {
  tab = open_with(lock_answer)
  add(tab, lock_question)
  tab.click("Remove Ann")
  tab.click("Start over")
  tab.click("Cancel")
  expect speeches(tab) == whole[..2] and tab.is_visible("Undo")
  tab.click("Start over")
  tab.click("Erase them")
  expect tab.is_visible("Try an example") and not tab.is_visible("Undo")
}

test "two tabs can add emails to one thread" {
  first = open_with(lock_answer)
  second = open_tab("/")
  first.click("Add a related email")
  first.type("Email", "From: Cy\n\n> Shall I fix it?\n\nPlease.")
  add(second, lock_question)
  first.click("Add")
  expect speeches(first) == whole + ["Please."] and speeches(second) == speeches(first)
}

test "a dropped email is read in the charset that it names" {
  tab = open_tab("/")
  header = "From: Ann\nContent-Type: text/plain; charset=iso-8859-2\n\n"
  drop_file(tab, "a.eml", concat([header, "Ask Micha", [0xb3]]))
  expect speeches(tab) == ["Ask Michał"]
}

table Charset | label: Str       | text: Str | hex: Str {
  utf_8       | "UTF-8"          | "é"       | "c3a9"
  latin_1     | "iso-8859-1"     | "é"       | "e9"
  latin_2     | "\"iso-8859-2\"" | "ł"       | "b3"
  russian     | "koi8-r"         | "да"      | "c4c1"
  chinese     | "gb2312"         | "李"      | "c0ee"
}

type Transfer = eight_bit | base64

test "however a file carries an email, its body is what was written" (
  charset: Charset,
  transfer: Transfer,
  is_flowed: Bool,
  has_parts: Bool,
) {
  stuffing = if is_flowed { " " } else { "" }
  sent = concat(["a", codec.from_hex(charset.hex) else [], "\n{stuffing}  b;\n\tc;\n"])
  part = concat([
    "Content-Type: text/plain;\n charset={charset.label}{if is_flowed { "; format=flowed" } else { "" }}\n",
    "Content-Transfer-Encoding: {if transfer == :base64 { "base64" } else { "8bit" }}\n\n",
    if transfer == :base64 { concat([codec.base64(sent)]) } else { sent },
  ])

  file = if has_parts {
    concat(["From: Ann\nContent-Type: multipart/mixed; boundary=b\n\n--b\n", part, "\n--b--\n"])
  } else {
    concat(["From: Ann\n", part])
  }

  expect bodies(decoding.file_text(file), is_file: true) == ["a{charset.text}\n  b;\n\tc;\n"]
}

const half_encoded = "From: Ann\nContent-Transfer-Encoding: quoted-printable\n\ncpus=3D2 mem=4G\n"

test "a body with a flaw in its encoding is decoded if it's a file's, and left if it was pasted" {
  pasted = open_with(half_encoded)
  pasted.reload()
  expect speeches(pasted) == ["cpus=3D2 mem=4G"]

  dropped = open_tab("/", browser: "other")
  drop_file(dropped, "a.eml", half_encoded)
  dropped.reload()
  expect speeches(dropped) == ["cpus=2 mem=4G"]
}

test "a file that an older version of the page saved is read as it was then" {
  tab = open_tab("/")
  text = json.encode(decoding.file_text(half_encoded))
  tab.store(:local, "inbox", "\{\"pastes\":[\{\"id\":1,\"text\":{text}}],\"next_id\":2}")
  tab.reload()
  expect speeches(tab) == ["cpus=2 mem=4G"]
}

test "an mbox is read despite a byte order mark and CR LF, but not if it's over 3 MB" {
  separator = "From 1793@xxx Mon Mar 02 09:00:00 +0000 2026\n"
  mbox = "{separator}{ann_header}\nMerge it?\n\n{separator}{bo_header}\n> Merge it?\n\nNo.\n"
  tab = open_tab("/")
  drop_file(tab, "locks.mbox", "\u{feff}{mbox.replace("\n", "\r\n")}")
  expect_merge_refused(tab)

  drop_file(tab, "big.mbox", "a".repeat(3_000_001))
  expect tab.is_visible("big.mbox is over 3 MB. Try just the emails of this thread.")
  expect_merge_refused(tab)
}

fn expect_merge_refused(tab: BrowserTab) {
  expect tab.texts(css(".summary")) == ["2 messages found in 2 emails"]
  expect speakers(tab) == ["Ann Lee", "Bo Chen"] and speeches(tab) == ["Merge it?", "No."]
  expect tab.texts(css(".relation")) == ["answering Ann Lee"]
}
