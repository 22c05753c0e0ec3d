// A bug report has an oops, a config and footnotes, none of which may be run together.
import test_tabs { css }
import ../thread/helpers { quote, read_emails, turns_of }
import ../views/pages { open_with }
import ../views/patch_thread { body, toggle }
import ./inner_headers { bo }

const sentence = "I get this with the config below, as in [1] and [2]."

const listing = """
  BUG: kernel NULL pointer dereference, address: 0000000000000008
  #PF: supervisor read access in kernel mode
  RIP: 0010:foo_probe+0x1c/0x90
  RAX: 0000000000000000 RBX: ffff888100000000 RCX: 0000000000000000
  RDX: 0000000000000001 RSI: 0000000000000002 RDI: 0000000000000003
  Call Trace:
   really_probe+0xc1/0x390

  CONFIG_FOO=y
  CONFIG_BAR=m
  # CONFIG_BAZ is not set

  [1] https://example.org/a
  [2] https://example.org/b
  """

const report = "{sentence}\n\n{listing}"

fn code_in(paste: Text) -> List<Text> {
  read_emails([paste])[0].lines.filter(line => line.role == :code).map(line => copy line.text)
}

test "an oops, a config and footnotes are code, and are shown once however they're quoted" {
  (own, quoted) = ("{bo}\n{report}", "From: Cy\n\nBo Chen wrote:\n{quote(report)}")
  expect code_in(each(own, quoted)).join("\n") == listing.replace("\n\n", "\n")
  expect turns_of(each([own], [quoted], [own, quoted], [quoted, own])) == ["Bo Chen: {report}"]
}

test "a reply quotes each of those lines as it was written" with test_tabs {
  tab = open_with("{bo}\n{report}")
  expect tab.texts(css(".speech p")) == [sentence]
  toggle(tab, ["I get this with the …"])
  for width in ["76", "50"] {
    tab.type("Wrap at", width)
    expect body(tab).ends_with(">\n{quote(listing).replace("> \n", ">\n")}")
  }
}
