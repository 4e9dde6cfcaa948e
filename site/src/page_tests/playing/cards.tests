// What the cards and the queues show.
import test_tabs { BrowserTab, css }
import ../helpers { choose_line, ledger, open_town, send }

with test_tabs

test "a porter weighs two, and takes two cells on the card" {
  tab = open_town(19)
  expect tab.texts(css("#card-2 .weight")) == ["2", "0"]
  expect tab.texts(css("#card-2 .passenger")) == ["3"]
  expect tab.texts(css(".passenger.porter")) == ["3", "5"]
}

test "the count of buckets takes in every line of a large town" {
  tab = open_town(19)
  for letter in ["A", "B", "C", "D", "E", "F"] { tab.click("Line {letter}, bucket 1") }
  expect ledger(tab) == ["8", "6", "0"]
}

test "a card shows its cistern, and each car's free seats, of which a porter takes one" {
  set_time_limit(120s)
  tab = open_town(42)
  expect tab.texts(css("#card-4 .supplies span"))
    == ["Gardens cistern: 5 of 5", "Free seats: 2 above, 3 below"]
  for control in ["Line E, bucket 2", "Release line B"] { tab.click(control) }
  expect tab.texts(css("#card-4 .supplies span"))
    == ["Gardens cistern: 3 of 5", "Free seats: 0 above, 3 below"]
}

// A queue's riders, as a screen reader names them.
fn queue(tab: BrowserTab, terrace: Str) -> List<Text> {
  riders = "aside [aria-label='Queue at the {terrace}'] .passenger"
  List.filled_by(tab.count(css(riders)), i => tab.name_of(css("{riders}:nth-of-type({i + 1})")))
}

test "a queue is among the controls, front first and as large as on the cards, until it's gone" {
  set_time_limit(120s)
  tab = open_town(42)
  (width, height) = each((390, 700), (1280, 800))
  tab.resize(width, height)
  expect tab.texts(css(".queue h3")) == ["1 Quay queue"]
  expect queue(tab, "Quay") == ["a porter for the Summit", "a rider for the Summit"]

  choose_line(tab, "F")
  waiting = tab.bounding_boxes(css(".queue .passenger"))
  seated = tab.bounding_boxes(css("#card-5 .passenger"))[0]
  expect tab.bounding_box(css(".queue .front", text: "Front")).x < waiting[0].x < waiting[1].x
  expect (waiting[1].width, waiting[1].height) == (seated.width, seated.height)

  send(tab, "F", 3)
  expect tab.count(css(".queue")) == 0
}

test "a phone shows the queues without scrolling, and a laptop still shows six cards" {
  set_time_limit(120s)
  tab = open_town(42)
  (width, height, part) = each((390, 700, ".queue"), (1280, 800, "#card-5"))
  tab.resize(width, height)
  box = tab.bounding_box(css(part))
  expect box.y + box.height <= F64(height)
}

test "a newcomer may go to the front of a queue" {
  tab = open_town(220)
  expect queue(tab, "Gardens") == ["a porter for the Chapel"]
  send(tab, "E", 1)
  expect queue(tab, "Gardens") == ["a rider for the Summit", "a porter for the Chapel"]
}

test "How to play says who boards first" {
  tab = open_town(4)
  tab.click("How to play")
  expect tab.has_text(css(".help"), "The front of a queue boards first.")
  expect tab.has_text(css(".help"), "a newcomer may be placed ahead of someone who has waited")
}
