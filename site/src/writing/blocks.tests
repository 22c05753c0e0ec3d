import ../thread/helpers { read_emails }
import ../thread/thread

test "paragraphs are reflowed, lists keep their lines, and code keeps every space" {
  text = "This first line is long enough to have been\nwrapped. Two things:\n- one\n- two\n\n"
    + "\tif (a)  \n\n\n\t\tb();\nThat's all. Really."
  expect blocks(thread.untangle(read_emails([text])).passages[0].words) == [
    :prose("This first line is long enough to have been wrapped. Two things:\n- one\n- two", ""),
    :code(["\tif (a)  ", "", "", "\t\tb();"]),
    :prose("That's all. ", "Really."),
  ]
}
