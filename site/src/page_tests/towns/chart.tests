// The chart of towns.
import test_tabs { css }
import ../helpers { finish_first_town, gauges, open_town, tally, town_name }

with test_tabs

test "the chart keeps the best of several tries" {
  set_time_limit(120s)
  tab = open_town(1)
  finish_first_town(tab, is_one_over: true)
  tab.click("Play again")
  finish_first_town(tab)
  tab.click("Play again")
  finish_first_town(tab, is_one_over: true)
  tab.reload()
  tab.click("Towns")
  expect tab.count(css("#town-1 .earned")) == 3 and tab.count(css(".chart .earned")) == 3
  expect tab.is_visible("3 stars")
}

test "choosing a town in the middle of a ride closes the chart, and leaves the ride behind" {
  tab = open_town(1)
  tab.click("Line A, bucket 3")
  tab.click("Release line A")
  tab.click("Towns")
  expect tab.count(css(".town")) == 18
  tab.click(css("#town-7"))
  expect town_name(tab) == "High Wrackgarth" and tab.count(css(".town")) == 0
  expect gauges(tab) == ["0/4", "2/3", "7/8"] and tally(tab) == ["0/7", "0", "5"]
}

test "a town beyond the chart is listed once it's been begun" {
  tab = open_town(1)
  tab.click("Towns")
  tab.click(each("Today's town", "Surprise me"))
  name = town_name(tab)
  tab.click("Line A, bucket 1")
  tab.click("Towns")
  expect tab.texts(css(".town b"))[18..] == [name]
}

test "the chart adds up every town's stars, and lists each town beyond it once" {
  tab = open_town(1)
  logbook = `{"bests":[[1,{"releases":3,"par":3}],[500,{"releases":11,"par":10}],`
    + `[19,{"releases":20,"par":13}]],"unfinished":[[500,[{"fill":0}]],[20,[{"fill":0}]]]}`
  tab.store(:local, "water-trams", logbook)
  tab.click("Towns")
  expect tab.is_visible("6 stars")
  expect tab.texts(css(".town small"))[18..] == ["19", "20", "500"]
}
