// Reads kernel list mail back from the page.
import test_tabs { css, open_tab }
import ../testing/emails {
  bo_header, git_line, git_patch_reply, patch_below_signature, remark, two_remarks,
}
import ../testing/helpers { quote }
import ../testing/pages { copy_conversation, open_with, speakers, speeches }

with test_tabs

test "quoting the second of two alike remarks leaves out the first" {
  tab = open_with(two_remarks)
  expect tab.count(css(".exchange")) == 2 and tab.count(css(".turn .badge")) == 0
  tab.click("Quote exchange 2")
  tab.click("Write the reply")
  tab.click("Copy the reply")
  expect (tab.copied() else "").lines() == [
    "Ann Lee wrote:",
    "> Bo Chen wrote:",
    "> > Ann Lee wrote:",
    "> > > +    ret = b();",
    "> >",
    "> > {remark}",
    ">",
    "> This one can't.",
  ]
}

test "a patch below a signature is drawn as code" {
  tab = open_with(patch_below_signature)
  expect tab.texts(css(".speech p")) == ["Try this."]
  expect tab.texts(css(".listing pre")) == ["@@ -1,1 +1,2 @@ int a; + check(p);"]
}

test "git's header is drawn as code, between the words around it" {
  tab = open_with(git_patch_reply)
  expect speakers(tab) == ["Bo Chen", "Cy Roy"]
  expect tab.texts(css(".speech p"))
    == ["Does this help?", "Check the pointer before use.", "Yes it does."]
  expect tab.has_text(css(".listing"), git_line)
    and tab.has_text(css(".listing"), "Subject: [PATCH] foo: check for NULL")
}

test "a correction stays with its email when a header above it is no longer one" {
  header = "From: Ann\\nDate: today\\n\\n"
  text = "From: Bo\\n\\n{header}> a\\n\\nb\\n\\n{header}Kept.\\nLeft out."
  fix = `{"at":{"paste":1,"email":2,"line":1},"depth":0,"role":"removed"}`
  tab = open_tab("/")
  tab.store(
    :local,
    "inbox",
    "\{\"pastes\":[\{\"id\":1,\"text\":\"{text}\"}],\"fixes\":[{fix}],\"next_id\":2}",
  )
  tab.reload()
  expect speeches(tab).sorted() == ["Kept.", "a", "b"]
}

test "a hunk goes on past any note in brackets, but only a known cut mark is left out" {
  hunk = "@@ -1,9 +1,9 @@\n+a\n[20 more lines]\n--"
  answer = "Why?\n\n[snipped]\n\nAnd why (...) this?"
  tab = open_with("{bo_header}\nAnn Lee wrote:\n{quote(hunk)}\n{answer}")
  expect copy_conversation(tab)
    == "[Ann Lee]\n{hunk}\n\n[Bo Chen, answering Ann Lee]\nWhy?\n\nAnd why (...) this?\n"
}
