// Playing on after a save has failed.
import test_tabs
import ./playing { choose_town, ledger, make_par, open_town, reload, send, stars, tally }

with test_tabs

const notice = "Your changes couldn't be saved on this device."

test "once there's room, the next move saves the game, though another tab has saved since" {
  (first, second) = (open_town(1), open_town(2))
  first.set_storage_full(true)
  send(first, "A", 3)
  expect first.is_visible(notice)
  first.set_storage_full(false)
  second.click("Line A, bucket 1")
  send(first, "B", 1)
  expect not first.is_visible(notice)
  for tab in [first, second] { reload(tab) }
  expect tally(first) == ["3/4", "2", "3"] and ledger(second)[1] == "1"
}

test "a score that couldn't be saved is saved later, from another town" {
  (first, second) = (open_town(1), open_town(2))
  first.set_storage_full(true)
  make_par(first)
  first.set_storage_full(false)
  second.click("Line A, bucket 1")
  choose_town(first, 3)
  first.click("Line A, bucket 1")
  for tab in [first, second] { reload(tab) }
  expect stars(first) == "3 stars"
  expect ledger(first)[1] == "1" and ledger(second)[1] == "1"
}
