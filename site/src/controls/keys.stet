// The keyboard's commands.
import widgets/shortcuts { Command, Keys }
import ../names { line_letter }
import ../rules/town { Move }
import ../state/going_back
import ../state/hint
import ../state/player
import ../state/selection

pub type Order = play(Move) | preview(Size) | close_preview | undo | call_back | hint

pub fn commands_for(lines: Size) -> List<Command<Order>> {
  var commands = List<Command<Order>>()
  for line in 0..lines {
    letter = line_letter(line)
    key = letter.lower_ascii()
    commands.push(command(:play(:fill(line)), "Add a bucket to line {letter}", key))
    commands.push(command(:play(:drain(line)), "Pour one back", "p {key}"))
    commands.push(command(:play(:release(line)), "Release line {letter}", "shift+{key}"))
    commands.push(command(:preview(line), "Preview line {letter}", "v {key}"))
  }

  commands + [
    command(:close_preview, "Close the preview", "escape"),
    command(:undo, "Undo", "u"),
    command(:call_back, "Call back", "r"),
    command(:hint, "Hint", "h"),
  ]
}

fn command(id: Order, label: Str, keys: Str) -> Command<Order> {
  Command { id, label, keys: Keys.of(keys) else panic("that isn't a shortcut") }
}

pub fn obey(order: Order) {
  match order {
    :play(move) => player.play(move)
    :preview(line) => selection.toggle_preview(line)
    :close_preview => selection.close_preview()
    :undo => going_back.undo()
    :call_back => going_back.call_back()
    :hint => hint.ask()
  }
}
