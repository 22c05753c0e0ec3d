import ./helpers { turns_of }

test "two people who write from one address keep their own names" {
  expect turns_of([
    "From: Ann Lee <notifications@example.org>\n\nIt leaks.",
    "From: Bo Chen <notifications@example.org>\n\nIt does not.",
  ]) == ["Ann Lee: It leaks.", "Bo Chen: It does not."]
}

test "a first name isn't taken for someone who has another address" {
  expect turns_of([
    "From: Alex Roy <roy@example.org>\n\nIt leaks.",
    "From: Alex <alex@example.net>\n\nIt does not.",
  ]) == ["Alex Roy: It leaks.", "Alex: It does not."]
}
