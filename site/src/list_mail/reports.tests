// A bug report has an oops, a config and footnotes, none of which may be run together.
import test_tabs { css }
import ../testing/emails { bo_header }
import ../testing/helpers { Layers, code_of, quote, turns_of }
import ../testing/pages { copy_reply, open_with, toggle }

const sentence = "I get this with the config below, as in [1] and [2]."

const listing = """
  BUG: kernel NULL pointer dereference, address: 0000000000000008
  #PF: supervisor read access in kernel mode
  RIP: 0010:foo_probe+0x1c/0x90
  RAX: 0000000000000000 RBX: ffff888100000000 RCX: 0000000000000000
  RDX: 0000000000000001 RSI: 0000000000000002 RDI: 0000000000000003
  Call Trace:
   really_probe+0xc1/0x390

  CONFIG_FOO=y
  CONFIG_BAR=m
  # CONFIG_BAZ is not set

  [1] https://example.org/a
  [2] https://example.org/b
  """

const report = "{sentence}\n\n{listing}"

test "an oops, a config and footnotes are code, and are shown once however they're quoted" {
  (own, quoted) = ("{bo_header}\n{report}", "From: Cy\n\nBo Chen wrote:\n{quote(report)}")
  expect code_of([each(own, quoted)]).join("\n") == listing.replace("\n\n", "\n")
  expect turns_of(each([own], [quoted], [own, quoted], [quoted, own])) == ["Bo Chen: {report}"]
}

test "a reply quotes each of those lines as it was written" with test_tabs {
  tab = open_with("{bo_header}\n{report}")
  expect tab.texts(css(".speech p")) == [sentence]
  toggle(tab, ["I get this with the …"])
  for width in ["76", "50"] {
    tab.type("Wrap at", width)
    expect copy_reply(tab).ends_with(">\n{quote(listing).replace("> \n", ">\n")}")
  }
}

// An `opener` makes code of its whole paragraph, and a `single` line just of itself.
type Kind = opener | single | plain

table Sample     | kind: Kind | text: Str {
  bug            | :opener    | "BUG: unable to handle page fault"
  rip            | :opener    | "RIP: 0033:0x7f3a"
  trace          | :opener    | "Call Trace:"
  indented_trace | :opener    | "  Call trace:"
  set            | :single    | "CONFIG_HZ_250=y"
  number         | :single    | "CONFIG_PHYSICAL_START=0x1000000 "
  string         | :single    | "CONFIG_CMDLINE=\"console=ttyS0  quiet\""
  unset          | :single    | "# CONFIG_SCx200 is not set"
  footnote       | :single    | "[12] https://example.org/b?c=d"
  bracketed      | :single    | "[3]: <git://example.org/linux.git>"
  registers      | :plain     | "RAX: 0000000000000000 RBX: ffff888100000000"
  mention        | :plain     | "It ends with BUG: and a Call Trace: too"
  other_word     | :plain     | "BUGS: there are two"
  about_setting  | :plain     | "CONFIG_FOO=y is what I use"
  sentence_end   | :plain     | "CONFIG_FOO=y."
  about_unset    | :plain     | "# CONFIG_FOO is not set here"
  about_link     | :plain     | "[1] https://example.org/a has it"
  worded_note    | :plain     | "[1] ibid."
}

type Paragraph = List<Sample> where 1 <= it.size <= 6

test "an oops's paragraph, a setting and a footnote are shown exactly, and no line beside them is code" (
  paragraphs: List<Paragraph>,
  layers: Layers,
) {
  var text = "Hi.\n", expected = List<Text>()
  for samples in paragraphs {
    is_oops = samples.any(sample => sample.kind == :opener)
    text.add("\n{samples.map(sample => "{sample.text}\n").join("")}")
    for sample in samples {
      if is_oops or sample.kind == :single { expected.push(sample.text) }
    }
  }

  for layer in 0..layers { text = "Ann{"a".repeat(layer)} wrote:\n{quote(text)}" }
  expect code_of([text]) == expected
  shown = turns_of([text]).join("\n")
  expect expected.all(line => shown.lines().has(line))
}

test "an oops goes on past a cut mark, but not into an answer" {
  expect code_of(["> BUG: bad page\n> [...]\n> RAX: 0\nWhich board?"])
    == ["BUG: bad page", "RAX: 0"]
}
