// What the strip teaches in the first towns.
import test_tabs
import ../helpers { goal, guide, ledger, open_town, press_keys, reload, send, tally }

with test_tabs

const fill = "{goal} Press line A's third bucket, then release it."
const go = "{goal} Line A is heavy enough now, so release it."

test "after a call back, the lesson is to release the car that's still full" {
  tab = open_town(1)
  send(tab, "A", 3)
  tab.click("Call back")
  expect guide(tab) == go
  send(tab, "A", 0)
  expect tally(tab)[0] == "2/4"
  expect guide(tab)
    == "The water that you spent is now in the Market cistern. Use it again, to drive line B."
}

test "the lesson follows the water in line A, and gives way to a hint or a refusal" {
  tab = open_town(1)
  for said in [fill, fill, fill, go] {
    expect guide(tab) == said
    tab.press("a")
  }

  expect ledger(tab)[1] == "4" and guide(tab) == go
  tab.click("Line A, bucket 3")
  expect ledger(tab)[1] == "2" and guide(tab) == fill
  press_keys(tab, "a b")
  expect guide(tab) == "The Market cistern is dry."
  tab.click("Hint")
  expect guide(tab) == "Release line A. You can finish in 3 releases."
}

type Way = pouring | reloading | calling_back | undoing_start_over

test "doing just what the first lesson says releases line A, however its water got there" {
  set_time_limit(120s)
  (buckets, way) = (each(0..=4), Way.all[each(0..Way.all.size)])
  tab = open_town(1)
  tab.set_frame_rate(1)
  for _ in 0..buckets { tab.press("a") }
  match way {
    :pouring => {}
    :reloading => reload(tab)
    :calling_back => if buckets >= 3 { press_keys(tab, "shift+a b r") }
    :undoing_start_over => if buckets > 0 {
      for tool in ["Start over", "Undo"] { tab.click(tool) }
    }
  }

  expect guide(tab).ends_with(" release it.")
  if guide(tab).contains("Press line A's third bucket") { tab.click("Line A, bucket 3") }
  tab.click("Release line A")
  expect tally(tab)[1] == "1"
}

test "each town that brings in an idea has its lesson" {
  (number, lesson) = each(
    (2, "Riders going down are free ballast. Each one in the upper car saves you a bucket."),
    (3, "A small cistern overflows. Park water in the car beside it, and there's room for more."),
    (4, "Order matters. Let riders gather at a landing, and one release lifts a whole carful."),
    (7, "A porter with a barrel takes one seat, but weighs two buckets."),
    (
      10,
      "The red express skips a terrace. Riders take it first, unless it would run past their home.",
    ),
  )

  expect guide(open_town(number)) == lesson
}

test "once town 1 has had two releases, and in a town with no lesson, the strip gives the goal" {
  tab = open_town(1)
  send(tab, "A", 3)
  send(tab, "B", 1)
  expect guide(tab) == goal and guide(open_town(5)) == goal
}
