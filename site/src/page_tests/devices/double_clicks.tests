// The second click of a double click, when the first has changed what's under the pointer.
import test_tabs { BrowserTab, css, wait }
import ../helpers { finish_first_town, open_town, reach_dead_end }

with test_tabs

// The controls that give way to something else when they're pressed.
type Fleeting = rewind | play_again | next_town | close_help | close_chart | town_link | dismiss

// Plays town 1 until the control shows, and returns its target.
fn bring_up(tab: BrowserTab, control: Fleeting) -> Text {
  match control {
    :rewind => reach_dead_end(tab)
    :play_again | :next_town => finish_first_town(tab)
    :close_help => tab.click("How to play")
    :close_chart | :town_link => tab.click("Towns")
    :dismiss => tab.store(:local, "water-trams", "nonsense")
  }

  wait(4s)
  match control {
    :rewind => "Rewind"
    :play_again => "Play again"
    :next_town => "On to Port Tremouth"
    :close_help | :close_chart => "Close"
    :town_link => css("#town-1")
    :dismiss => "Dismiss"
  }
}

test "a double click on a control that gives way does just what one click does" {
  set_time_limit(120s)
  control = Fleeting.all[each(0..Fleeting.all.size)]
  (width, height) = each((390, 700), (1280, 800))
  (once, twice) = (open_town(1), open_town(1, browser: "another"))
  for tab in [once, twice] {
    tab.set_frame_rate(1)
    tab.resize(width, height)
  }

  once.click(bring_up(once, control))
  twice.double_click(bring_up(twice, control))
  wait(4s)
  expect twice.screen() == once.screen()
}
