// Opens all of the towns, and checks that each number still has the town that it always had.
//
// Scores, saved games and links name a town by its number. So if this fails, mend the code and not
// towns.txt, which has each town's number, par and fingerprint.
import crc
import parallel
import ../site/src/coast/coast { last_town, name_of, stretch_of }
import ../site/src/coast/generator { Puzzle, generate }
import ../site/src/names { line_letter, terrace_name }

const pinned: [u8] = embed "towns.txt"

fn main() -> u8 {
  pins = pinned.utf8_lossy().lines().map(line => Text(line))
  if pins.size != last_town {
    Log.line("towns.txt has {pins.size} towns, and the coast has {last_town}.")
    return 1
  }

  var is_sound = true
  for index, puzzle in parallel.filled_by(last_town, i => generate(i + 1)) {
    fault = fault_in(puzzle, pins[index]) else continue
    Console.print("Town {puzzle.number} {fault}\n{describe(puzzle)}")
    is_sound = false
  }

  if is_sound { 0 } else { 1 }
}

fn fault_in(puzzle: Puzzle, pin: Str) -> Text? {
  found = "{puzzle.number} {puzzle.par} {crc.crc32(0, describe(puzzle)).hex(8)}"
  if found != pin { return "was [{pin}], and is now [{found}]." }

  (town, stretch) = (puzzle.start, stretch_of(puzzle.number))
  if town.riders.any(rider => rider.is_home()) { return "has a rider who starts at home." }
  is_as_promised = town.cisterns.size == stretch.terraces
    and town.riders.size == stretch.riders
    and town.lines.count(line => line.is_express()) == stretch.expresses
    and town.riders.count(rider => rider.weight == 2) == stretch.porters
  if is_as_promised { none } else { "isn't what its stretch of the coast promises." }
}

// All that a player could tell apart. The fields are spelled out, so that renaming or adding one
// leaves the fingerprints as they are.
fn describe(puzzle: Puzzle) -> Text {
  var text = "{name_of(puzzle.number)}\n"
  for terrace, cistern in puzzle.start.cisterns {
    text.add("{terrace_name(terrace)}: {cistern.water} of {cistern.capacity}\n")
  }

  for index, line in puzzle.start.lines {
    text.add("{line_letter(index)}: {line.top} to {line.bottom}, ")
    text.add("{line.seats} seats, {line.water} of {line.tank}\n")
  }

  for rider in puzzle.start.riders {
    text.add("{rider.at} to {rider.home}, weighs {rider.weight}, ")
    text.add(if rider.aboard is some(line) { "in {line_letter(line)}\n" } else { "waiting\n" })
  }

  text
}
