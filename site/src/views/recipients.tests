// Whatever else the reader does, a reply doesn't go to someone whom she took out of it.
import test_tabs { BrowserTab, css, open_tab }
import ../testing/pages { add_entry, entries, toggle }

with test_tabs

// The reply starts out as one to Bo's, which is the latest.
const emails: List<Text> = [
  "From: ann@x.org\nTo: list@x.org\nCc: bo@x.org\nDate: 1 Mar 2026 10:00 +0000\n\nOne.",
  "From: cy@x.org\nReply-To: list@x.org\nCc: ann@x.org\nDate: 2 Mar 2026 10:00 +0000\n\nTwo.",
  "From: bo@x.org\nReply-To: list@x.org, cy@x.org\nTo: List@x.org, ann@x.org\n"
    + "Date: 3 Mar 2026 10:00 +0000\n\nThree.",
]

table Field | label: Str {
  to        | "To"
  cc        | "Cc"
}

type Person = ann | bo | cy | list

type Step =
  | remove(Field, u8)
  | enter(Field, Person)
  | tick_cy
  | be(Person)
  | reload
  | choose_ann
  | remove_bo

type Steps = List<Step> where it.size <= 8

fn addresses(tab: BrowserTab, field: Field) -> List<Text> {
  entries(tab, field.label).map(entry => entry.lower_ascii())
}

fn other(field: Field) -> Field {
  if field == :to { :cc } else { :to }
}

fn open_reply() -> BrowserTab {
  tab = open_tab("/")
  for email in emails { tab.paste(css(".page"), email) }
  toggle(tab, ["One."])
  tab
}

test "an address that I remove stays out until I type it or choose another email" (
  first: (Field, u8),
  steps: Steps,
) {
  set_time_limit(120s)
  tab = open_reply()
  var removed = Set<Text>(), me = "", is_to_ann = false, has_bo = true
  for step in [Step.remove(first.0, first.1)] + steps {
    before = Field.all.map(field => addresses(tab, field))
    match step {
      :remove(field, choice) => {
        shown = entries(tab, field.label)
        if shown.is_empty() { continue }
        entry = shown[choice % shown.size]
        tab.click("Remove: {entry}")
        removed.add(entry.lower_ascii())
        expect entries(tab, field.label) == shown.filter(each => each != entry)
        expect addresses(tab, other(field)) == before[Int(other(field))]
      }
      :enter(field, person) => {
        address = "{person.name}@x.org"
        add_entry(tab, field.label, address)
        _ = removed.swap_remove(address)
        is_in_to = field == :cc and before[0].has(address)
        expect addresses(tab, field).has(address) == (address != me and not is_in_to)
        expect addresses(tab, other(field))
          == before[Int(other(field))].filter(each => each != address or is_in_to)
      }
      :tick_cy => toggle(tab, ["Two."])
      :be(person) => {
        me = "{person.name}@x.org"
        tab.type("Your address", me)
      }
      :reload => {
        tab.reload()
        tab.click("Write the reply")
        expect Field.all.map(field => addresses(tab, field)) == before
      }
      :choose_ann => {
        tab.type("Replying to", "0")
        if not is_to_ann { removed = Set() }
        is_to_ann = true
      }
      :remove_bo => if has_bo {
        for target in ["Conversation", "Remove bo@x.org", "Write the reply"] { tab.click(target) }
        has_bo = false
      }
    }

    expect (addresses(tab, :to) + addresses(tab, :cc)).filter(each => removed.has(each)) == []
  }
}

test "once To has been edited, a tick still adds a sender to Cc, unless I removed her" {
  tab = open_tab("/")
  for email in emails { tab.paste(css(".page"), email.replace(", ann@x.org", "")) }
  toggle(tab, ["Three."])
  tab.click("Remove: cy@x.org")
  toggle(tab, ["One.", "Two."])
  expect entries(tab, "To") == ["list@x.org"] and entries(tab, "Cc") == ["ann@x.org"]
  for email in ["0", "2"] { tab.type("Replying to", email) }
  expect entries(tab, "To") == ["list@x.org", "cy@x.org"]
}

test "if the email that I'm replying to goes, those whom I removed stay out, but not one whom I put back" {
  tab = open_reply()
  for entry in ["list@x.org", "ann@x.org"] { tab.click("Remove: {entry}") }
  add_entry(tab, "To", "ann@x.org")
  for target in ["Conversation", "Remove bo@x.org", "Write the reply"] { tab.click(target) }
  expect entries(tab, "To") == [] and entries(tab, "Cc") == ["ann@x.org"]
}

test "someone whom I removed from To in an older version of the page stays out too" {
  tab = open_reply()
  tab.store(
    :local,
    "header",
    `{"email":{"paste":3,"email":0,"line":0},"edits":{"to":["cy@x.org"]}}`,
  )
  tab.reload()
  tab.click("Write the reply")
  expect entries(tab, "To") == ["cy@x.org"] and entries(tab, "Cc") == ["ann@x.org"]
  add_entry(tab, "To", "bo@x.org")
  expect entries(tab, "Cc") == ["ann@x.org"]
}
