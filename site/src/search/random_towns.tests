// Random towns that are small enough to try every move in.
import random { Rng }
import ../rules/line { Line }
import ../rules/riders { Rider }
import ../rules/town { Cistern, Town }

// The least and the most that a number can be.
pub type Span = (Int, Int)

pub data LineRecipe { seats: Span, tank: Span }

pub data Recipe {
  terraces: Int,
  capacity: Span,
  top_capacity: Span,
  is_at_least_half_full: Bool,
  stopping: LineRecipe,
  express: LineRecipe,
  expresses: Int,
  riders: Int,

  // Every second rider is a porter.
  has_porters: Bool,

  // How many terraces, from the Quay up, the riders travel among.
  lived_on: Span,

  // Fewer moves than this are tried on the town. Those that aren't fills are releases.
  moves: Int,
  share_of_fills: F64,
}

fn draw(edit rng: Rng, span: Span) -> Int {
  (least, most) = span
  if least == most { least } else { rng.between(least, most) }
}

fn random_line(edit rng: Rng, bottom: Size, top: Size, recipe: LineRecipe) -> Line {
  Line { bottom, top, seats: draw(edit rng, recipe.seats), tank: draw(edit rng, recipe.tank) }
}

pub fn random_town(recipe: Recipe, seed: Int) -> Town {
  var rng = random.new(seed)
  var cisterns: List<Cistern> = [Cistern { capacity: 0 }], lines = List<Line>()
  for top in 1..recipe.terraces {
    is_highest = top == recipe.terraces - 1
    capacity = draw(edit rng, if is_highest { recipe.top_capacity } else { recipe.capacity })
    least = if recipe.is_at_least_half_full { capacity / 2 } else { 0 }
    cisterns.push(Cistern { capacity, water: rng.between(least, capacity) })
    lines.push(random_line(edit rng, top - 1, top, recipe.stopping))
  }

  for bottom in rng.sample(List.filled_by(recipe.terraces - 2, i => i), recipe.expresses) {
    lines.push(random_line(edit rng, bottom, bottom + 2, recipe.express))
  }

  lived_on = draw(edit rng, recipe.lived_on)
  riders = List.filled_by(recipe.riders, i => Rider {
    at: rng.below(lived_on),
    home: rng.below(lived_on),
    weight: if recipe.has_porters { 1 + i % 2 } else { 1 },
  })

  var town = Town(cisterns, lines, riders)
  for _ in 0..rng.below(recipe.moves) {
    line = rng.below(lines.size)
    _ = town.make(if rng.chance(recipe.share_of_fills) { :fill(line) } else { :release(line) })
  }

  town
}

// Its cisterns are small, so that spilling and parking matter.
pub const cramped = Recipe {
  terraces: 4,
  capacity: (1, 2),
  top_capacity: (1, 6),
  is_at_least_half_full: true,
  stopping: LineRecipe { seats: (2, 2), tank: (2, 3) },
  express: LineRecipe { seats: (1, 1), tank: (1, 3) },
  expresses: 1,
  riders: 4,
  has_porters: false,
  lived_on: (4, 4),
  moves: 8,
  share_of_fills: 0.7,
}

// It's as cramped, but has the Far Coast's five terraces, two expresses and two porters.
pub const far_coast = Recipe {
  ..cramped,
  terraces: 5,
  top_capacity: (1, 5),
  stopping: LineRecipe { seats: (1, 3), tank: (2, 4) },
  express: LineRecipe { seats: (1, 2), tank: (2, 3) },
  expresses: 2,
  riders: 5,
  has_porters: true,
  lived_on: (5, 5),
}

// It's as large, but has less water and is further into play, so it's often a dead end.
pub const poor = Recipe {
  ..far_coast,
  capacity: (1, 3),
  top_capacity: (1, 3),
  is_at_least_half_full: false,
  stopping: LineRecipe { seats: (2, 2), tank: (2, 4) },
  express: LineRecipe { seats: (2, 2), tank: (2, 3) },
  lived_on: (2, 5),
  moves: 40,
  share_of_fills: 0.6,
}
