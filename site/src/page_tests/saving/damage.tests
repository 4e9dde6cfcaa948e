// Opening the page when what the browser holds has been damaged.
import json
import random
import test_tabs { BrowserTab, wait }
import ../../coast/logbook { Logbook, Score }
import ../../rules/town { Move }
import ../helpers {
  choose_town, damage_notice, ledger, open_town, reload, send, stars, stored, tally, town_name,
}

with test_tabs

const damaged = `{"last_visited":1,"bests":[[1,{"releases":3,"par":3}],[2,{"releases":4,"par":3}],`
  + `[3,"x"]],"unfinished":[[19,[{"nonsense":0}]],[1,[{"fill":0}]]]}`

test "a damaged score and a damaged game cost no others, and the page says so" {
  tab = open_town(1, saved: damaged)
  expect stars(tab) == "5 stars"
  expect ledger(tab) == ["5", "1", "0"] and tab.is_visible(damage_notice)
  tab.click("Line A, bucket 2")
  expect not tab.is_visible(damage_notice) and tab.stored(:local, "water-trams.unread") == damaged
  reload(tab)
  expect stars(tab) == "5 stars" and not tab.is_visible(damage_notice)
  tab.visit("/?town=19")
  wait(100ms)
  expect tally(tab) == ["0/9", "0", "13"] and ledger(tab) == ["14", "0", "0"]
}

test "if nothing can be read, the page starts afresh and says so, but not on a first visit" {
  text: Str? = each(none, "nonsense", "", "[]", "null", damaged[..60])
  tab = open_town(1, saved: text)
  expect stars(tab) == "0 stars" and ledger(tab) == ["6", "0", "0"]
  expect tab.is_visible(damage_notice) == (text is not none)
}

test "the notice stays until it's dismissed, and then stays away" {
  text = each(damaged, "nonsense")
  tab = open_town(1, saved: text)
  tab.click("Hint")
  tab.click("Release line A")  // This is refused.
  wait(1m)
  choose_town(tab, 2)
  choose_town(tab, 1)
  expect tab.is_visible(damage_notice)
  reload(tab)
  expect tab.is_visible(damage_notice)
  tab.click("Dismiss")
  expect not tab.is_visible(damage_notice)
  reload(tab)
  expect not tab.is_visible(damage_notice) and tab.stored(:local, "water-trams.unread") == text
}

test "a move ends the notice even if it can't be saved, and the rescued stars are saved later" {
  tab = open_town(1, saved: damaged)
  tab.set_storage_full(true)
  tab.click("Line A, bucket 2")
  expect not tab.is_visible(damage_notice)
  tab.set_storage_full(false)
  tab.click("Line A, bucket 3")
  expect stored(tab).bests.size == 2 and tab.stored(:local, "water-trams.unread") == damaged
}

test "a game that the rules refuse is reported like any other damage" {
  text = `{"bests":[[2,{"releases":3,"par":3}]],"unfinished":[[1,[{"fill":0},{"release":0}]]]}`
  tab = open_town(1, saved: text)
  expect tab.is_visible(damage_notice) and ledger(tab) == ["6", "0", "0"]
  tab.click("Dismiss")
  reload(tab)
  expect not tab.is_visible(damage_notice) and stars(tab) == "3 stars"
  expect tab.stored(:local, "water-trams.unread") == text
}

// The copies of damaged text, from the first key on.
fn copies(tab: BrowserTab) -> List<Text> {
  keys = tab.stored_keys(:local).filter(key => key.starts_with("water-trams.unread"))
  keys.sorted().filter_map(key => tab.stored(:local, key))
}

fn dismiss_after_saving(tab: BrowserTab, text: Str) {
  tab.store(:local, "water-trams", text)
  reload(tab)
  tab.click("Dismiss")
}

test "each unreadable text gets a copy of its own, but a refused game replaces the first copy" {
  tab = open_town(1, saved: "first")
  tab.click("Dismiss")
  dismiss_after_saving(tab, "second")
  expect tab.stored(:local, "water-trams.unread") == "first"
  expect tab.stored(:local, "water-trams.unread.2") == "second"

  refused = `{"unfinished":[[1,[{"release":0}]]]}`
  dismiss_after_saving(tab, refused)
  expect tab.stored(:local, "water-trams.unread") == refused
  expect tab.stored(:local, "water-trams.unread.2") == "second"

  for text in ["third", "second"] { dismiss_after_saving(tab, text) }
  expect copies(tab) == [Text(refused), "second", "third"]
}

test "a saved game that the rules refuse is dropped" {
  tab = open_town(1)
  tab.click("Line A, bucket 1")
  saved = tab.stored(:local, "water-trams") else panic("nothing was saved")
  tab.store(:local, "water-trams", saved.replace("fill", each("release", "nonsense")))
  tab.reload()
  expect town_name(tab) == "Polperrin" and ledger(tab) == ["6", "0", "0"]
}

test "a game in play outlasts its logbook being erased or spoiled" {
  tab = open_town(1)
  send(tab, "A", 3)
  tab.store(:local, "water-trams", each(none, "nonsense"))
  expect tally(tab) == ["2/4", "1", "3"]
}

test "a game in play outlasts damage to its entry, and another tab's save after that" {
  (tab, other) = (open_town(1), open_town(2))
  send(tab, "A", 3)
  text = json.encode(stored(tab))
  tab.store(:local, "water-trams", text.replace("fill", each("release", "nonsense")))
  expect tab.is_visible(damage_notice)
  other.click("Line A, bucket 1")
  expect tally(tab) == ["2/4", "1", "3"]
}

// An entry whose town, value or whole shape is wrong. It may name a town that has a sound entry.
fn spoiled(edit rng: random.Rng, value: Str) -> Text {
  junk: List<Text> = [
    `"x"`, "null", "0", "1000", "1e999", `{}`, `{"releases":3}`, `{"par":1,"par":2}`,
    `[{"fill":0},{"fill":-1}]`, `"\ud800"`, "[".repeat(300) + "]".repeat(300),
  ]

  bad = junk[rng.below(junk.size)]
  ["[{bad},{value}]", "[{2 + rng.below(5)},{bad}]", bad][rng.below(3)]
}

test "every sound entry is kept, whatever damage lies around it" {
  set_time_limit(120s)
  var rng = random.new(each(0..25)), sound = Logbook {}, is_damaged = rng.chance(0.2)
  var bests = List<Text>(), games = List<Text>()
  visited = if is_damaged { spoiled(edit rng, "1") } else { "1" }
  for town in 2..=6 {
    score = Score { releases: 3 + rng.below(3), par: 3 }
    moves = List.filled(1 + rng.below(2), Move.fill(0))
    sound.bests[town] = score
    sound.unfinished[town] = moves
    bests.push(json.encode((town, score)))
    games.push(json.encode((town, moves)))
    if rng.chance(0.3) { bests.push(spoiled(edit rng, json.encode(score))) }
    if rng.chance(0.3) { games.push(spoiled(edit rng, json.encode(moves))) }
  }

  rng.shuffle(edit bests)
  rng.shuffle(edit games)
  text = `{"last_visited":`
    + visited
    + `,"bests":[`
    + bests.join(",")
    + `],"unfinished":[`
    + games.join(",")
    + `]}`
  is_damaged = is_damaged or bests.size + games.size > 10

  tab = open_town(1, saved: text)
  is_told = tab.is_visible(damage_notice)
  tab.click("Line A, bucket 1")
  sound.unfinished[1] = [:fill(0)]
  expect stored(tab) == sound and is_told == is_damaged
  expect tab.stored(:local, "water-trams.unread") == if is_damaged { some(text) } else { none }
}
