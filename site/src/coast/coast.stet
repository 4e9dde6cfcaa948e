// The coast is a row of numbered towns. A number decides everything about its town, so two people
// who open the same one get the same puzzle.

pub const last_town = 999
pub type TownNumber = Int where 1 <= it <= last_town

// Each stretch of the coast brings in one idea. `porters` are the riders who weigh two buckets.
pub table Stretch | title: Str | first: TownNumber | terraces: Int | expresses: Int | riders: Int
    | porters: Int {
  coves     | "The Coves"     | 1  | 3 | 0 | 4 | 0
  bluffs    | "The Bluffs"    | 4  | 4 | 0 | 6 | 0
  quarries  | "The Quarries"  | 7  | 4 | 0 | 7 | 2
  headlands | "The Headlands" | 10 | 4 | 1 | 8 | 1
  heights   | "The Heights"   | 13 | 5 | 1 | 8 | 1
  far_coast | "The Far Coast" | 16 | 5 | 2 | 9 | 2
}

pub fn Stretch.summary(self) -> Text {
  if @expresses > 0 {
    return "{@terraces} terraces, {@expresses.with_noun("express", "expresses")}"
  }

  if @porters > 0 { "{@terraces} terraces, with porters" } else { "{@terraces} terraces" }
}

pub fn stretch_of(number: TownNumber) -> Stretch {
  Stretch.all.last_where(stretch => stretch.first <= number) else panic("the coast begins at 1")
}

// The lengths of these lists have no common factor, so no two towns share a name.
const beginnings: List<Text> = [
  "Pol", "Tre", "Pen", "Gull", "Lyn", "Salt", "Wrack", "Kel", "Mar", "Tarn", "Cray", "Fal",
  "Skerry",
]

const endings: List<Text> = [
  "perrin", "mouth", "combe", "wick", "haven", "stow", "garth", "dene", "vennor", "bury", "sands",
]

const titles: List<Text> = ["", "Port ", "Little ", "Old ", "Upper ", "St ", "High "]

pub fn name_of(number: TownNumber) -> Text {
  at = number - 1
  titles[at % titles.size] + beginnings[at % beginnings.size] + endings[at % endings.size]
}

// The chart shows this many towns of each stretch. The last stretch goes on past them.
pub const towns_per_stretch = 3
pub const last_charted = 18

// Everyone gets the same town on the same day, by UTC. The stride has no factor in common with the
// number of towns, so each comes up once before any comes up again.
pub fn town_of_the_day(now: Moment) -> TownNumber {
  day = now.ms().floor_div(24h.ms())
  last_charted + 1 + (day * 37).floor_mod(last_town - last_charted)
}

test "the town of the day doesn't repeat until the coast runs out" {
  days = last_town - last_charted
  towns = List.filled_by(days, day => town_of_the_day(Clock.now() + 24h * day))
  expect Set.of(towns).size == days and towns.min() == last_charted + 1
}
