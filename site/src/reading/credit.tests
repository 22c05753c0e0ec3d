fn summary(sentence: Str) -> Text? {
  credit = try Credit.read(sentence)
  "{credit.person.name}|{credit.person.address}|{credit.stamp.map(stamp => stamp.label()) else ""}"
}

test "each mail program's attribution is read" {
  expect summary("On Tue, Mar 03, 2026 at 09:14:02PM +0100, Ngozi Okafor wrote:")
    == "Ngozi Okafor||3 Mar 2026, 21:14"
  expect summary("On Tue, Mar 3, 2026 at 9:14\u{202f}AM Ngozi Okafor <Ngozi@example.org> wrote:")
    == "Ngozi Okafor|ngozi@example.org|3 Mar 2026, 09:14"
  expect summary("On Tue, 2026-03-03 at 09:14 +0100, Ngozi Okafor wrote:")
    == "Ngozi Okafor||3 Mar 2026, 09:14"
  expect summary("On Mar 3, 2026, at 9:14 AM, Okafor, Ngozi <n@example.org> wrote:")
    == "Ngozi Okafor|n@example.org|3 Mar 2026, 09:14"
  expect summary("On 3/3/26 09:14, n1@example.org wrote:") == "|n1@example.org|3/3/26 09:14"
  expect summary("Ngozi Okafor <n@example.org> writes:") == "Ngozi Okafor|n@example.org|"
  expect summary("* Ngozi Okafor <n@example.org> wrote:") == "Ngozi Okafor|n@example.org|"
  expect summary("Quoting Ngozi Okafor (2026-03-03 09:14:02)") == "Ngozi Okafor||3 Mar 2026, 09:14"
  expect summary("Ngozi wrote on 3 March 2026:") == "Ngozi||3 Mar 2026"
}

test "attributions in other languages are read" {
  expect summary("Am 03.03.26 um 09:14 schrieb Jörg Weiß:") == "Jörg Weiß||03.03.26 um 09:14"
  expect summary("Le 03/03/2026 à 09:14, Éloïse Marchand a écrit :")
    == "Éloïse Marchand||03/03/2026 à 09:14"
  expect summary("在 2026/03/03 09:14, 李伟 写道：") == "李伟||3 Mar 2026, 09:14"
}

test "an ordinary sentence isn't an attribution" {
  for sentence in [
    "As Ngozi wrote:",
    "You wrote:",
    "Here is what the driver writes:",
    "On second thought, I wrote:",
    "On line 412 the driver writes:",
    "Quoting is hard",
  ] {
    expect summary(sentence) is none
  }
}

fn agree(a: Str, b: Str) -> Bool? { (try Stamp.read(a)).agrees_with(try Stamp.read(b)) }

test "one email's stamps agree across time zones" {
  expect agree("Tue, 3 Mar 2026 09:14:02 +0100", "Tue, Mar 3, 2026 at 1:44 PM") == true
  expect agree("Tue, 3 Mar 2026 09:14:02 +0100", "Tue, Mar 3, 2026 at 9:15 AM") is none
  expect agree("Tue, 3 Mar 2026 09:14:02 +0100", "Tue, Mar 3, 2026 at 9:13 AM") == false
  expect agree("Tue, 3 Mar 2026 09:14:02 +0100", "Tue, Mar 3, 2026 at 9:18 AM") == false
  expect agree("Tue, 3 Mar 2026 09:14:02 +0100", "Thu, Mar 5, 2026 at 9:14 AM") == false
  expect agree("Tue, 3 Mar 2026 09:14:02 +0100", "3 March 2026") is none
}

test "people who post through one list aren't one person" {
  ann = Person("Ann via dev", address: "dev@example.org")
  expect ann.differs_from(Person("Bo via dev", address: "dev@example.org"))
  expect ann.is_same(Person("ann", address: "ann@example.org"))
}

test "any sentence can be tried" (start: Text, middle: Text) {
  _ = Credit.read("On {start} {middle} wrote:")
  _ = Credit.read("Quoting {start} ({middle})")
}
