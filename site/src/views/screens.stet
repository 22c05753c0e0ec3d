// Which of the workspace's tabs is showing.

pub table Screen | label: Str {
  conversation   | "Conversation"
  stages         | "Stages"
  reply          | "Reply"
}

pub var current = Screen.conversation

pub fn go_to(screen: Screen) {
  @current = screen
  Window.scroll_into_view("subject")
}
