// Gives "c" for each line of code, "p" for prose and "_" for a blank.
fn roles(body: Str) -> Text {
  var lines = markers.read(body)
  mark(edit lines)
  lines
    .map(line => match line.role {
      :code => "c"
      :prose => "p"
      else => "_"
    })
    .join("")
}

test "a patch goes on after a reviewer's remark" {
  expect roles("> @@ -1,2 +1,2 @@\n> -old words\n\nWhy?\n\n> +new words\n>  same words\n> Thanks")
    == "cc_p_ccp"
}

test "source is recognized without a patch around it" {
  expect roles("Try this:\nif (a) \{\nout:\n\tb();\n}\nand tell me.") == "pccccp"
  expect roles("```\nplain words\n```") == "ccc"
}

test "logs and diagrams are recognized" {
  expect roles("[  12.345678] BUG: bad page\n kfree+0x1c/0x90") == "cc"
  expect roles("CPU0        CPU1\n lock(a)") == "cc"
}

test "prose that mentions code is still prose" {
  expect roles(
    "It calls kfree(p) twice.  Then the\nstruct page is gone, and so is all that it held."
  ) == "pp"
  expect roles("+1\n\n- one\n  more\n- two") == "p_ppp"
}
