// Reads things off a screen's text, whether that came from a Player or a Game.

// Leaves out the border and the spacing, so that it doesn't matter where a line wraps.
pub fn words_of(page: Str) -> Text { page.replace("│", " ").words().list().join(" ") }

// Returns the digits of the site number that the menu shows.
pub fn menu_digits(screen: Str) -> Text {
  line = screen.lines().first_where(line => line.contains(" Site ")) else panic("it's not the menu")
  line.words().filter(word => word.to_int() is not none).join("")
}

// Returns the diary page's line for each site.
pub fn diary_lines(screen: Str) -> List<Text> {
  screen.lines().filter(line => line.contains("penalty")).map(line => words_of(line))
}
