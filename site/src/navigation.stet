// Which of the page's screens is showing.

pub table Screen | label: Str {
  bout           | "Bout"
  poems          | "Poems"
  team           | "Team"
}

pub var screen = Screen.bout

pub fn go_to(destination: Screen) {
  @screen = destination
  scroll_to_top()
}

pub fn scroll_to_top() { Window.scroll_to("top") }
