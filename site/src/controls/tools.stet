// The buttons beside the guide: Undo, Call back, Start over, and Hint or Rewind.
import browser
import icons { Drawing, Icon }
import ../rules/town { Town }
import ../state/dead_end
import ../state/game
import ../state/going_back
import ../state/hint
import ../state/history { rewound }

const double_tap_ms = 500.0

// When the page was drawn after the latest Rewind, on the clock that stamps a press.
var rewound_at: F64? = none

pub view Tools(town: Town) {
  <div class="tools">
    <Tool
      icon={icons.undo_2}
      label="Undo"
      disabled={not going_back.can_undo}
      on.press={going_back.undo()}
    />
    <Tool
      icon={icons.arrow_up_from_line}
      label="Call back"
      disabled={not going_back.can_call_back}
      on.press={going_back.call_back()}
    />
    <Tool
      icon={icons.rotate_ccw}
      label="Start over"
      disabled={game.moves.is_empty()}
      on.press={going_back.start_over()}
    />
    if dead_end.is_reached {
      <Tool class="urgent" icon={icons.life_buoy} label="Rewind" on.press={rewind()}/>
    } else {
      <Tool
        id="hint"
        icon={icons.lightbulb}
        label="Hint"
        is_in_rewinds_place={true}
        disabled={town.is_everyone_home()}
        on.press={hint.ask()}
      />
    }
  </div>
}

view Tool(icon: Drawing, label: Str, is_in_rewinds_place: Bool = false, on.press, ...button) {
  <button on.click={if not is_meant_for_rewind(event, is_in_rewinds_place) { on.press() }} ...>
    <Icon name={icon}/>{label}
  </button>
}

action rewind() {
  restart if running

  going_back.go_back_to(rewound((game.puzzle else return).start, game.moves))
  Window.focus("hint")
  await next_draw()
  @rewound_at = window.performance.now()
}

// Rewind gives way to Hint, so the rest of a double press lands there, or on the tool beside it. As
// they're two buttons, Stet drops that for half a second. But Rewind can hold the page still for
// longer, so a press is judged by when it was made.
fn is_meant_for_rewind(press: PointerEvent, is_in_rewinds_place: Bool) -> Bool {
  since = press.time_stamp - (@rewound_at else return false)
  if since < 0.0 { return true }

  // A finger may try again just as the page wakes, which the browser can count as a first tap.
  press.touch and since < double_tap_ms and (press.click_count > 1 or is_in_rewinds_place)
}
