// Searching a table on the page.
import test_tabs { BrowserTab, css }
import server/scenarios { wait }

// Types in the search box, and returns the text of what's then at `selector`.
pub fn search(table: BrowserTab, words: Str, selector: Str) -> List<Text> {
  table.type(css("input[type=search]"), words)
  wait(2s)
  table.texts(css(selector))
}

pub fn notes_found(table: BrowserTab, words: Str) -> List<Text> { search(table, words, ".excerpt") }

pub fn children_found(table: BrowserTab, words: Str) -> List<Text> {
  search(table, words, "tbody td:first-child")
}
