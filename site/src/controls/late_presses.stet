// A search can hold the page still. What's pressed meanwhile arrives late, when the page shows
// something else, and only its time stamp gives it away.
import browser

const double_tap_ms = 500.0

// When the latest Rewind was drawn.
var rewound_at: F64? = none

// This is on the same clock as a press's time stamp, even where a test has faked the others.
fn now() -> F64 { Event("now").time_stamp }

// Keys are stopped at the window, since with nothing focused the page gets a copy with a new time.
pub fn drop_those_from_loading(game: HTMLElement) {
  opened = now()
  game.on_click(click => if click.time_stamp < opened { click.stop_propagation() }, capture: true)
  window.on_keydown(key => if key.time_stamp < opened { key.stop_propagation() }, capture: true)
}

pub action note_rewind() {
  restart if running

  await next_draw()
  @rewound_at = now()
}

// Stet drops a second tap for only half a second. After a slower Rewind, it would land on Hint or
// the tool beside it. So would a second try that's made just as the page wakes.
pub fn drop_those_from_rewinding(tools: HTMLElement) {
  tools.on_click(click => if is_from_rewinding(click) { click.stop_propagation() }, capture: true)
}

fn is_from_rewinding(click: browser.PointerEvent) -> Bool {
  rewound = @rewound_at else return false
  is_in_same_place = click.detail > 1 or click.target_element?.closest("#hint") is not none
  grace = if click.pointer_type == "touch" and is_in_same_place { double_tap_ms } else { 0.0 }
  click.time_stamp < rewound + grace
}
