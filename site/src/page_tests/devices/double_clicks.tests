// The second click of a double click, when the first has changed what's under the pointer.
import test_tabs { BrowserTab, css, wait }
import ../helpers { finish_first_town, goal, guide, open_town, send, tally }

with test_tabs

test "a double click on Rewind only rewinds, and Hint works afterwards" {
  set_time_limit(120s)
  tab = open_town(42)
  send(tab, "B", 0)
  tab.double_click("Rewind")
  expect tally(tab)[1] == "0" and tab.count(css(".hinted")) == 0
  expect guide(tab) == goal
  tab.click("Hint")
  expect guide(tab).ends_with("You can finish in 11 releases.")
}

test "a double tap on Rewind only rewinds too" {
  set_time_limit(120s)
  tab = open_town(1)
  tab.tap(bring_up(tab, :rewind))
  wait(100ms)
  tab.tap("Hint")
  expect tally(tab)[1] == "1" and tab.count(css(".hinted")) == 0
}

test "the keyboard keeps its place after Rewind" {
  tab = open_town(1)
  tab.press_in(bring_up(tab, :rewind), "enter")
  expect tab.is_focused("Hint")
}

// The controls that give way to something else when they're pressed.
type Fleeting = rewind | play_again | next_town | close_help | close_chart | town_link | dismiss

// Plays town 1 until the control shows, and returns its target.
fn bring_up(tab: BrowserTab, control: Fleeting) -> Text {
  match control {
    :rewind => for buckets in [3, 2] { send(tab, "A", buckets) }
    :play_again | :next_town => finish_first_town(tab)
    :close_help => tab.click("How to play")
    :close_chart | :town_link => tab.click("Towns")
    :dismiss => tab.store(:local, "water-trams", "nonsense")
  }

  wait(4s)
  match control {
    :rewind => "Rewind"
    :play_again => "Play again"
    :next_town => "On to Port Tremouth"
    :close_help | :close_chart => "Close"
    :town_link => css("#town-1")
    :dismiss => "Dismiss"
  }
}

test "a double click on a control that gives way does just what one click does" {
  set_time_limit(120s)
  control = Fleeting.all[each(0..Fleeting.all.size)]
  (width, height) = each((390, 700), (1280, 800))
  (once, twice) = (open_town(1), open_town(1, browser: "another"))
  for tab in [once, twice] {
    tab.set_frame_rate(1)
    tab.resize(width, height)
  }

  once.click(bring_up(once, control))
  twice.double_click(bring_up(twice, control))
  wait(4s)
  expect twice.screen() == once.screen()
}
