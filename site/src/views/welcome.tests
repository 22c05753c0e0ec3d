import test_tabs { css, open_tab }
import ../testing/pages { speakers, speeches }

test "the first screen's picture is what the page really makes of that email" with test_tabs {
  tab = open_tab("/")
  promised = (tab.texts(css(".demo .speaker")), tab.texts(css(".demo .speech")))
  tab.type("Email", tangle)
  tab.click("Untangle")
  expect (speakers(tab), speeches(tab)) == promised and promised.0.size == 4
}
