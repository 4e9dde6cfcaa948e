// The coast is a row of numbered towns. A number decides everything about its town, so two people
// who open the same one get the same puzzle.

pub const last_town = 999
pub type TownNumber = Int where 1 <= it <= last_town

// Each stretch of the coast brings in one idea. `porters` are the riders who weigh two buckets.
pub table Stretch | title: Str | first: TownNumber | terraces: Int | expresses: Int | riders: Int
    | porters: Int {
  coves     | "The Coves"     | 1  | 3 | 0 | 4 | 0
  bluffs    | "The Bluffs"    | 4  | 4 | 0 | 6 | 0
  quarries  | "The Quarries"  | 7  | 4 | 0 | 7 | 2
  headlands | "The Headlands" | 10 | 4 | 1 | 8 | 1
  heights   | "The Heights"   | 13 | 5 | 1 | 8 | 1
  far_coast | "The Far Coast" | 16 | 5 | 2 | 9 | 2
}

pub fn stretch_of(number: TownNumber) -> Stretch {
  Stretch.all.last_where(stretch => stretch.first <= number) else panic("the coast begins at 1")
}

// The lengths of these lists have no common factor, so no two towns share a name.
const beginnings: List<Text> = [
  "Pol", "Tre", "Pen", "Gull", "Lyn", "Salt", "Wrack", "Kel", "Mar", "Tarn", "Cray", "Fal",
  "Skerry",
]

const endings: List<Text> = [
  "perrin", "mouth", "combe", "wick", "haven", "stow", "garth", "dene", "vennor", "bury", "sands",
]

const titles: List<Text> = ["", "Port ", "Little ", "Old ", "Upper ", "St ", "High "]

pub fn name_of(number: TownNumber) -> Text {
  at = number - 1
  titles[at % titles.size] + beginnings[at % beginnings.size] + endings[at % endings.size]
}
