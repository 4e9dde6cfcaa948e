import time

fn town_at(moment: Str) -> TownNumber? { town_of_the_day(try time.parse(moment)) }

test "a day keeps its town, from midnight to midnight by UTC" {
  expect town_at("2027-01-08T00:00:00Z") == 496 and town_at("2027-01-08T23:59:59Z") == 496
  expect town_at("2027-01-09T00:00:00Z") == 533
}
