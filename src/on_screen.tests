// What the scenes share for working in a tab, and reading it.
import test_server
import test_tabs { BrowserTab, css, wait }
import ./shop { Shop }

// The text of each element that matches, with ordinary spaces in its times.
pub fn shown(tab: BrowserTab, selector: Str) -> List<Text> {
  tab.texts(css(selector)).map(text => text.replace("\u{202f}", " "))
}

pub fn says(tab: BrowserTab, words: Str) -> Bool {
  shown(tab, "body").any(text => text.contains(words))
}

// The server gets the press, and the page gives up waiting for its reply.
pub fn press_unanswered(tab: BrowserTab, button: Str) {
  tab.set_network(:lost_reply(test_server.every_time))
  tab.click(button)
  wait(70s)
  tab.set_network(:ok)
}

pub fn milk_screen(shop: Shop) -> Text { "/counts/1/items/{shop.milk}" }

// On “In and out”, this types a code or a name, and takes the first item that's offered.
pub fn choose_item(tab: BrowserTab, search: Str) {
  tab.type("Which item?", search)
  tab.press_in("Which item?", "enter")
}

// The first two are on an item's own screen.
pub type EntryForm = count_dialog | movement_dialog | in_and_out

// Enters a count or a sale of milk, and returns the button that's left to press.
pub fn EntryForm.fill_in(self, tab: BrowserTab, quantity: Int) -> Text {
  match self {
    :count_dialog => tab.click("Enter a count")
    :movement_dialog => tab.click("Sale or delivery")
    :in_and_out => choose_item(tab, "M1")
  }

  is_count = self is :count_dialog
  tab.type(if is_count { "How many are there?" } else { "How many?" }, "{quantity}")
  if is_count { "Save the count" } else { "Log it" }
}

// Returns Ann's tab with an entry of 2 that's ready to save, and its button's label.
pub fn filled_in(which: EntryForm, shop: Shop) -> (BrowserTab, Text) {
  tab = shop.ann.open_tab(if which is :in_and_out { "/movements" } else { milk_screen(shop) })
  button = which.fill_in(tab, quantity: 2)
  (tab, button)
}
