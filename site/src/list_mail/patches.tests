// Patches stand next to signatures, and have lines that look like them.
import ../thread/helpers { turns_of }

pub const below_signature = "From: Bo Chen\n\nTry this.\n\n-- \nBo\n\n"
  + "@@ -1,1 +1,2 @@\n     int a;\n+    check(p);\n-- \n2.43.0\n"

test "a patch below a signature is kept, and the signature and git's version go" {
  expect turns_of([below_signature])
    == ["Bo Chen: Try this.\n\n@@ -1,1 +1,2 @@\n     int a;\n+    check(p);"]
}

test "a hunk that removes a dash is kept whole" {
  paste = """
    From: Bo Chen

    Ann Lee wrote:
    > @@ -1,3 +1,2 @@
    >  Title
    > --
    > -old text
    > +new text

    Why?
    """
  expect turns_of([paste]) == [
    "Ann Lee: @@ -1,3 +1,2 @@\n Title\n--\n-old text\n+new text",
    "Bo Chen, answering Ann Lee: Why?",
  ]
}
