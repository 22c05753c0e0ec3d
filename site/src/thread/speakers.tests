import ../testing/helpers { turns_of }

test "two people who write from one address keep their own names" {
  expect turns_of([
    "From: Ann Lee <notifications@example.org>\n\nIt leaks.",
    "From: Bo Chen <notifications@example.org>\n\nIt does not.",
  ]) == ["Ann Lee: It leaks.", "Bo Chen: It does not."]
}

test "a first name isn't taken for someone who has another address" {
  expect turns_of([
    "From: Alex Roy <roy@example.org>\n\nIt leaks.",
    "From: Alex <alex@example.net>\n\nIt does not.",
  ]) == ["Alex Roy: It leaks.", "Alex: It does not."]
}

// These are all different people.
table Member | name: Str | address: Str {
  ann        | "Ann Lee" | "tracker@example.org"
  bo         | "Bo Chen" | "tracker@example.org"
  cy         | "cy"      | "tracker@example.org"
  other_ann  | "Ann"     | "ann@example.net"
  other_bo   | "Bo Diaz" | "diaz@example.org"
  third_bo   | "Bo"      | "bo@example.com"
}

// A member's email is pasted, or else it's known only from a quotation.
data Post { member: Member, is_quoted: Bool }
type Posts = List<Post> where it.size <= 6

test "whoever else is in the thread, each message is under the name that it came with" (
  posts: Posts,
) {
  var pastes = List<Text>(), expected = List<Text>()
  for number, post in posts {
    sender = "{post.member.name} <{post.member.address}>"
    opening = if post.is_quoted { "{sender} wrote:\n> " } else { "From: {sender}\n\n" }
    pastes.push("{opening}Point{number}.")
    expected.push("{post.member.name}: Point{number}.")
  }

  expect turns_of(pastes).sorted() == expected.sorted()
}

test "an address that several people share stands for none of them" {
  cast = [Person("Ann Lee", address: "t@example.org"), Person("Bo Chen", address: "t@example.org")]
  expect name_in(cast, Person("", address: "t@example.org")) == "t@example.org"
}

test "one person's names at one address are still one name" {
  cast = [Person("Wei Li-Wong", address: "wei@example.org")]
  name = each("Wei LW", "Li-Wong Wei", "weilw", "Wei", "李伟")
  expect name_in(cast, Person(name, address: "wei@example.org")) == "Wei Li-Wong"
}
