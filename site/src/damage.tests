// Opening the page when what the browser holds has been damaged.
import test_tabs { BrowserTab, open_blank_tab, wait }
import ./playing { ledger, reload, stars, tally }

with test_tabs

const notice = "Some saved progress couldn't be read."

const damaged = `{"last_visited":1,"bests":[[1,{"releases":3,"par":3}],[2,{"releases":4,"par":3}],`
  + `[3,"x"]],"unfinished":[[19,[{"nonsense":0}]],[1,[{"fill":0}]]]}`

fn open_holding(text: Str?) -> BrowserTab {
  tab = open_blank_tab()
  tab.store(:local, "water-trams-muted", "true")
  tab.store(:local, "water-trams", text)
  tab.visit("/?town=1")
  wait(100ms)
  tab
}

test "a damaged score and a damaged game cost no others, and the page says so" {
  tab = open_holding(damaged)
  expect stars(tab) == "5 stars"
  expect ledger(tab) == ["5", "1", "0"] and tab.is_visible(notice)
  tab.click("Line A, bucket 2")
  expect not tab.is_visible(notice) and tab.stored(:local, "water-trams.unread") == damaged
  reload(tab)
  expect stars(tab) == "5 stars" and not tab.is_visible(notice)
  tab.visit("/?town=19")
  wait(100ms)
  expect tally(tab) == ["0/9", "0", "13"] and ledger(tab) == ["14", "0", "0"]
}

test "if nothing can be read, the page starts afresh and says so, but not on a first visit" {
  text: Str? = each(none, "nonsense", "", "[]", "null", damaged[..60])
  tab = open_holding(text)
  expect stars(tab) == "0 stars" and ledger(tab) == ["6", "0", "0"]
  expect tab.is_visible(notice) == (text is not none)
}
