// Which town opens, and what keys do while "Laying the tracks…" shows.
import test_tabs { BrowserTab, css, open_tab, wait }
import ../helpers {
  choose_town, goal, guide, ledger, open_town, press_keys, preview, send, stored, tally, town_name,
}

with test_tabs

test "an address that names no town opens the last one visited" {
  _ = open_town(3)
  tab = open_tab(each("/", "/?town=0", "/?town=1000", "/?town=pier"))
  expect town_name(tab) == "Little Pencombe" and tab.address() == "/?town=3"
}

fn press_while_loading(tab: BrowserTab, town: Int, keys: Str) {
  tab.click("Towns")
  tab.click(css("#town-{town}"))
  press_keys(tab, keys)
  expect tab.is_visible("Laying the tracks…")
  wait(100ms)
}

test "a town opens on line A's card, whatever was pressed while it loaded" {
  set_time_limit(120s)
  (width, keys) = each(
    (800, "r"),
    (800, "u"),
    (800, "h"),
    (800, "f"),
    (800, "shift+f"),
    (800, "v f"),
    (1280, "r"),
  )

  tab = open_town(42)
  tab.set_frame_rate(1)
  tab.resize(width, if width == 800 { 900 } else { 800 })
  send(tab, "F", 3)
  press_while_loading(tab, 14, keys)
  tab.resize(800, 900)
  expect tab.texts(css("fieldset .letter")) == ["A"]
  expect tally(tab)[1] == "0" and ledger(tab)[1] == "0" and preview(tab).is_empty()
  expect guide(tab) == goal
  expect stored(tab).game(42).count(move => move is :release(_)) == 1
}

// The game that's left has a line that the next town lacks, and something for each key to act on.
test "no key does anything while a town loads, whatever game was left and whatever game opens" {
  set_time_limit(120s)
  left = each("a h v c", "a a a shift+a b b b shift+b c c c shift+c")
  is_begun = each(false, true)
  tab = open_town(1)
  tab.set_frame_rate(1)
  tab.resize(800, 900)
  if is_begun { send(tab, "A", 3) }
  wait(4s)
  untouched = tab.screen()
  for keys in ["r", "u", "h", "escape", "a", "c", "p a", "shift+a", "v a", "v c"] {
    choose_town(tab, 4)
    if tab.is_enabled("Start over") { tab.click("Start over") }
    press_keys(tab, left)
    games = stored(tab).unfinished
    press_while_loading(tab, 1, keys)
    expect (keys, tab.screen(), stored(tab).unfinished) == (keys, untouched, games)
  }
}
