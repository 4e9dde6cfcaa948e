// What the page says of work that it couldn't save.
import random
import test_tabs { BrowserTab, becomes_true, css, open_tab, wait }
import ../helpers {
  choose_town, failed_save_notice, figures, finish_first_town, open_town, press_keys, reload, send,
  stars, stored, tally,
}

with test_tabs

test "a finish that couldn't be saved says so in view, though the notice was dismissed" {
  set_time_limit(120s)
  (width, height) = each((1280, 800), (390, 700))
  tab = open_town(1)
  tab.set_frame_rate(2)
  tab.resize(width, height)
  tab.set_storage_full(true)
  send(tab, "A", 3)
  tab.click("Dismiss")
  send(tab, "B", 1)
  send(tab, "A", 2)
  expect tab.count(css(".finish .earned")) == 3
    and tab.is_visible("These stars couldn't be saved on this device.")
  controls = tab.bounding_box(css("aside"))
  for part in [css(".tally"), css(".finish .stars"), css(".finish .alert"), "Play again"] {
    box = tab.bounding_box(part)
    expect controls.y <= box.y and box.y + box.height <= F64(height)
  }

  tab.set_storage_full(false)
  for control in ["Play again", "Line A, bucket 1"] { tab.click(control) }
  expect not tab.screen().contains("couldn't be saved")
  reload(tab)
  expect stars(tab) == "3 stars"
}

test "a finish that was saved has no warning" {
  tab = open_town(1)
  finish_first_town(tab)
  expect tab.count(css(".finish .earned")) == 3 and not tab.screen().contains("couldn't be saved")
}

test "the notice that Sound couldn't be saved goes with the first move that is" {
  tab = open_tab("/?town=1")
  tab.set_frame_rate(2)
  wait(100ms)
  tab.set_storage_full(true)
  tab.click("Sound")
  expect tab.is_visible(failed_save_notice)
  tab.set_storage_full(false)
  send(tab, "A", 3)
  expect not tab.is_visible(failed_save_notice)
  reload(tab)
  expect tally(tab) == ["2/4", "1", "3"] and tab.attribute("Sound", "aria-pressed") == "false"
}

// Wherever stars show, they have a warning exactly when a reload would leave fewer.
fn check_stars(tab: BrowserTab) {
  kept = stored(tab).bests.get(1)?.stars() else 0
  if tab.count(css(".finish")) == 1 {
    is_lost = tab.count(css(".finish .earned")) > kept
    expect tab.has_text(css(".finish"), "couldn't be saved") == is_lost
  }

  tab.click("Towns")
  is_lost = tab.count(css("#town-1 .earned")) > kept
  expect tab.has_text(css("#town-1"), "Not saved") == is_lost
  expect tab.has_text(css(".chart"), "stars couldn't be saved") == is_lost
  expect tab.count(css(".town", showing: "Not saved")) == if is_lost { 1 } else { 0 }
  tab.click("Close")
}

type Step = finish(Int) | finish_in_other_tab(Int) | pour | dismiss | visit | reload

test "however saves fail, stars have a warning just when they would be lost" {
  set_time_limit(120s)
  steps: List<Step> = [
    :finish(2), :finish(2), :finish(3), :finish_in_other_tab(2), :finish_in_other_tab(3),
    :pour, :dismiss, :dismiss, :visit, :reload,
  ]

  var rng = random.new(each(0..8))
  (tab, other) = (open_town(1), open_town(1))
  for it in [tab, other] { it.set_frame_rate(1) }
  for _ in 0..8 {
    is_full = rng.chance(0.6)
    for it in [tab, other] { it.set_storage_full(is_full) }
    step = steps[rng.below(steps.size)]
    match step {
      :finish(earned) | :finish_in_other_tab(earned) => {
        finisher = if step is :finish(_) { tab } else { other }
        if finisher.is_enabled("Start over") { finisher.click("Start over") }
        finish_first_town(finisher, is_one_over: earned == 2, is_hurried: true)
        expect becomes_true(30s, () => finisher.count(css(".finish")) == 1)
      }
      :pour => {
        if tab.is_enabled("Start over") { tab.click("Start over") }
        tab.press("a")
      }
      :dismiss => if tab.is_visible(failed_save_notice) { tab.click("Dismiss") }
      :visit => for town in [2, 1] { choose_town(tab, town) }
      :reload => reload(tab)
    }

    check_stars(tab)
    if not is_full and step is :finish(_) | :pour {
      expect not tab.screen().contains("couldn't be saved")
    }
  }
}

test "whatever couldn't be saved, the next change to the game saves it and ends the notice" {
  set_time_limit(120s)
  failed = each(
    ["Sound"],
    ["Line B, bucket 1"],
    ["Sound", "Line B, bucket 1"],
    ["Line B, bucket 1", "Sound"],
  )
  key = each("a", "shift+a", "u", "r")
  tab = open_town(1)
  tab.set_frame_rate(1)
  press_keys(tab, "a a a shift+a a")

  // The sound is on just while Sound is pressed, since the simulated browser has no audio.
  tab.set_storage_full(true)
  for control in failed {
    if control == "Sound" { tab.store(:local, "water-trams-muted", "false") }
    tab.click(control)
  }

  expect tab.is_visible(failed_save_notice)
  tab.set_storage_full(false)
  tab.press(key)
  expect not tab.is_visible(failed_save_notice)
  wait(10s)
  shown = (figures(tab), tab.attribute("Sound", "aria-pressed"))
  reload(tab)
  expect (figures(tab), tab.attribute("Sound", "aria-pressed")) == shown
}
