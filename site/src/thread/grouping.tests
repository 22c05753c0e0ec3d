import ../testing/helpers { read_emails }
import ./layers

const claim_text = "The reader takes no lock, so the entry may be freed while it looks at it."
const from_ann = "From: Ann\nDate: Tue, 3 Mar 2026 09:14:02 +0100\n\n"
const ann_wrote = "On Tue, Mar 3, 2026 at 8:14 AM Ann wrote:\n"

// Gives each layer's group. The layers of each email are listed from the outside in.
fn groups_of(texts: List<Text>) -> List<Int> {
  emails = read_emails(texts)
  corpus = layers.peel(emails)
  copy group(emails, corpus, Tokens(corpus)).group_of
}

test "a quotation is matched with its original by its text, however it's wrapped" {
  quoted = "> The reader takes no\n> lock, so the entry may\nWhy?"
  expect groups_of(["{from_ann}{claim_text}", quoted]) == [0, 1, 0]
}

test "the text outweighs a wrong attribution" {
  expect groups_of(["{from_ann}{claim_text}", "Bo wrote:\n> {claim_text}\nWhy?"]) == [0, 1, 0]
}

test "two people who use the same phrase stay apart" {
  phrase = "> Looks good to me, thanks a lot.\nFine."
  expect groups_of(["Ann wrote:\n{phrase}", "Bo wrote:\n{phrase}"]) == [0, 1, 2, 3]
  expect groups_of(["From: Ann\n\n+1", "From: Bo\n\n+1"]) == [0, 1]
}

test "copies that were trimmed to different parts are matched by their credit" {
  expect groups_of(["{ann_wrote}> One.\nb", "{ann_wrote}> Two.\nc"]) == [0, 1, 2, 1]
}

test "a patch that was sent in the same minute isn't the pasted one" {
  expect groups_of(["{from_ann}Patch one.", "{ann_wrote}> Patch two.\nb"]) == [0, 1, 2]
}

test "of two versions with the same text, a quotation goes to the one that it names" {
  second = "From: Ann\nDate: Wed, 4 Mar 2026 10:00:00 +0100\n\n{claim_text}"
  expect groups_of([second, "{from_ann}{claim_text}", "{ann_wrote}> {claim_text}\nb"])
    == [0, 1, 2, 1]
}

test "a nameless layer is matched by its place under a known message" {
  expect groups_of(["Ann wrote:\n> Why?\n{claim_text}", "> > Why?\n> {claim_text}\nc"])
    == [0, 1, 2, 0, 1]
}

test "a short quotation is matched by In-Reply-To" {
  parent = "From: Ann\nMessage-ID: <1@x>\n\nDone. Ship it?"
  expect groups_of([parent, "From: Bo\nIn-Reply-To: <1@x>\n\n> Ship it?\nYes."]) == [0, 1, 0]
}

test "an email that's pasted twice is one message, even if once without its header" {
  expect groups_of(["> a\nb", "{from_ann}> a\nb"]) == [0, 1, 0, 1]
}

test "a short nameless quotation is matched if it's a whole paragraph" {
  expect groups_of(["> Is this still needed?\nb", "Ann wrote:\n> Is this still needed?\nc"])
    == [0, 1, 2, 1]
  expect groups_of(["> I don't think so\nb", "Ann wrote:\n> No, I don't think so at all\nc"])
    == [0, 1, 2, 3]
}

test "a nameless quotation that's all short remarks is matched by their sum" {
  original = "From: Bo\n\n> a\nThat is always unsigned.\n> b\nLooks fine otherwise."
  expect groups_of([original, "> That is always unsigned.\nc\n> Looks fine otherwise.\nd"])
    == [0, 1, 2, 0]
}

test "a nameless copy is matched by one whole paragraph, unless anyone might have written it" {
  for (paragraph, group) in [
    ("\ta = b(c, d);", 1),
    ("\treturn a + b;", 3),
    ("Looks good to me, thanks.", 3),
  ] {
    nameless = "> One two three four five six seven.\n>\n> {paragraph}\nb"
    named = "{ann_wrote}> Un deux trois quatre cinq sept huit.\n>\n> {paragraph}\nc"
    expect groups_of([nameless, named]) == [0, 1, 2, group]
  }
}

test "a quotation of a pasted email doesn't join it to another version that has the same words" {
  earlier =
    "On Mon, Mar 2, 2026 at 8:20 AM Ann wrote:\n> {claim_text}\n>\n> {"And so on. ".repeat(5)}\nc"
  expect groups_of(["{from_ann}{claim_text}", "{ann_wrote}> {claim_text}\nb", earlier])
    == [0, 1, 0, 3, 4]
}

test "short paragraphs that a quoter ran together are matched with their original" {
  original = "{from_ann}> One.\n\nSame here.\n\n> Two.\n\nAnd here."
  expect groups_of([original, "{ann_wrote}> Same here.\n>\n> And here.\nb"]) == [0, 1, 2, 0]
}
