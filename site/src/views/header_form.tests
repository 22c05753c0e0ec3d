import test_tabs { BrowserTab, css, open_tab }
import extra/mime
import ../testing/emails {
  headless, patch_email, patch_start, private_body, private_header, review_email, review_start,
}
import ../testing/pages {
  add, add_entry, answer_both, be_maren, both_answered, copy_reply, drop_file, entries, open_with,
  toggle,
}

with test_tabs

const ann_lee = "Ann Lee <ann@example.org>"
const bo_chen = `"Chen, Bo" <bo@example.org>`
const zoe_roy = "Zoë Roy <zoe@example.org>"

fn ids(tab: BrowserTab) -> List<Text> { tab.texts(css(".ids dd")) }
fn problems(tab: BrowserTab) -> List<Text> { tab.texts(css(".problems p")) }

test "the reply is to the latest email, until another is chosen" {
  tab = answer_both()
  expect problems(tab) == ["There's no From until you give your address."]
  be_maren(tab)
  expect entries(tab, "To") == [bo_chen]
    and entries(tab, "Cc") == [ann_lee, "mm@example.org", zoe_roy]
  expect tab.value("Subject") == "Re: [PATCH] mm: scale the size" and problems(tab).is_empty()
  expect ids(tab) == ["<2@example.org>", "<1@example.org> <2@example.org>"]

  tab.type("Replying to", "0")
  expect entries(tab, "To") == [ann_lee] and entries(tab, "Cc") == ["mm@example.org", bo_chen]
  expect ids(tab) == ["<1@example.org>", "<1@example.org>"]
  toggle(tab, [review_start])
  expect entries(tab, "Cc") == ["mm@example.org"]
}

test "a reply to my own email goes to those whom that went to" {
  tab = answer_both()
  tab.type("Your address", "bo@example.org")
  expect entries(tab, "To") == [ann_lee]
  expect entries(tab, "Cc") == ["MAREN@example.org", "mm@example.org", zoe_roy]
}

test "an edit chooses its email, and lasts until another is chosen" {
  tab = open_with(patch_email)
  toggle(tab, [patch_start])
  be_maren(tab)
  add_entry(tab, "Cc", "stable@example.org")
  add(tab, review_email)
  tab.reload()
  tab.click("Write the reply")
  expect entries(tab, "To") == [ann_lee]
    and entries(tab, "Cc") == ["mm@example.org", "stable@example.org"]
  add_entry(tab, "Cc", "Greg")
  expect problems(tab) == ["“Greg” isn't an address, so the email can't be downloaded."]
  expect tab.texts(css(".mistake")) == ["Greg"] and copy_reply(tab).contains("> Large requests")
  expect tab.is_disabled("Download as email")
  tab.type("Subject", "Was: the size")
  tab.type("Replying to", "1")
  expect entries(tab, "Cc") == [ann_lee, "mm@example.org", zoe_roy] and problems(tab).is_empty()
  tab.type("Replying to", "0")
  expect entries(tab, "Cc") == ["mm@example.org"] and tab.value("Subject").starts_with("Re: ")
}

test "if the chosen email is removed, the reply is to the latest, without the edits" {
  tab = answer_both()
  add_entry(tab, "To", `"Roy, Cy" <cy@example.org>`)
  expect entries(tab, "To") == [bo_chen, `"Roy, Cy" <cy@example.org>`]
  for step in ["Conversation", "Remove Bo Chen", "Write the reply"] { tab.click(step) }
  expect entries(tab, "To") == [ann_lee]
}

test "after starting over, only my name and address remain" {
  tab = answer_both()
  be_maren(tab)
  add_entry(tab, "Cc", "stable@example.org")
  tab.type("Opening words", "Hello,")
  for step in ["Start over", "Erase them"] { tab.click(step) }
  saved = tab.stored_keys(:local).filter_map(key => tab.stored(:local, key)).join("")
  expect not ["stable", "Hello", "How large", `"paste"`].any(word => saved.contains(word))
  tab.paste(css(".page"), patch_email)
  toggle(tab, [patch_start])
  expect tab.value("Your name") == "Maren Holt" and entries(tab, "Cc") == ["mm@example.org"]
}

test "a paste with no header gives only From, and two warnings" {
  tab = open_with(headless)
  toggle(tab, ["The reader takes no lock. …"])
  be_maren(tab)
  expect tab.count(css(".entry")) == 0 and ids(tab).is_empty() and tab.value("Subject") == ""
  expect problems(tab) == [
    "There's nobody in To.",
    "That email has no Message-ID, so the reply won't join the thread.",
  ]
}

fn download(tab: BrowserTab) -> Text {
  tab.click("Download as email")
  [file] = tab.downloads() else panic("there should be one file")
  expect file.name == "reply.eml"
  file.text()
}

test "the download has the page's header, and the body that's copied" {
  tab = answer_both()
  be_maren(tab)
  text = download(tab)
  (message, flaws) = mime.parse(text.bytes, mime.Limits {})
  expect flaws.is_empty() and message.body == both_answered.replace("\n", "\r\n")
  fields = message.headers.fields().filter(field => field.name != "Date")
  expect fields.map(field => "{field.name}: {mime.decode_header_text(field.unfolded_value())}") == [
    "From: Maren Holt <maren@example.org>",
    "To: {bo_chen}",
    "Cc: {ann_lee}, mm@example.org, {zoe_roy}",
    "Subject: Re: [PATCH] mm: scale the size",
    "In-Reply-To: <2@example.org>",
    "References: <1@example.org> <2@example.org>",
    "MIME-Version: 1.0",
    "Content-Type: text/plain; charset=utf-8",
    "Content-Transfer-Encoding: 8bit",
  ]
}

test "a Bcc isn't copied, and can't be smuggled in by a subject" {
  tab = open_with("""
    From: Ann Lee <ann@example.org>
    Reply-To: ann@example.net
    To: maren@example.org
    Bcc: boss@example.org
    Subject: =?UTF-8?Q?locking=0ABcc:_eve@example.com?=
    Message-ID: <3@example.org>

    The call can't sleep.
    """)
  toggle(tab, ["The call can't sleep."])
  be_maren(tab)
  expect entries(tab, "To") == ["ann@example.net"] and entries(tab, "Cc").is_empty()
  expect tab.value("Subject") == "Re: locking Bcc: eve@example.com"
  text = download(tab)
  expect not text.contains("boss") and text.count("Bcc") == 1
  expect text.lines()[1..4] == [
    "To: ann@example.net",
    "Subject: Re: locking Bcc: eve@example.com",
    "In-Reply-To: <3@example.org>",
  ]
}

test "a reply to a private answer goes to its writer, and not to those in the header that it quotes" {
  (tab, source) = (open_tab("/"), "{private_header}\n{private_body}")
  if each(true, false) { drop_file(tab, "no.eml", source) } else { tab.paste(css(".page"), source) }

  toggle(tab, ["Merge it?", "No."])
  expect entries(tab, "To") == ["Bo Chen <bo@example.org>"] and entries(tab, "Cc") == [ann_lee]
  expect ids(tab) == ["<2@example.org>", "<2@example.org>"]
}

const on_list = """
  From: Ann Lee <ann@example.org>
  Reply-To: list@example.org
  To: list@example.org
  Cc: cy@example.org

  Hi.
  """

test "a list that I take out of To doesn't move to Cc, until I type it there" {
  tab = open_with(on_list)
  toggle(tab, ["Hi."])
  expect entries(tab, "To") == ["list@example.org"] and entries(tab, "Cc") == ["cy@example.org"]
  tab.click("Remove: list@example.org")
  add_entry(tab, "To", "ann@example.org")
  expect entries(tab, "To") == ["ann@example.org"] and entries(tab, "Cc") == ["cy@example.org"]
  tab.reload()
  tab.click("Write the reply")
  expect entries(tab, "Cc") == ["cy@example.org"] and not download(tab).contains("list@")
  add_entry(tab, "Cc", "list@example.org")
  expect entries(tab, "Cc") == ["cy@example.org", "list@example.org"]
}
