// A search can hold the page still while a town loads. What's pressed meanwhile arrives late, when
// the town is open, and only its time stamp gives it away.
import browser

// This is on the same clock as a press's time stamp, even where a test has faked the others.
fn now() -> F64 { Event("now").time_stamp }

// Keys are stopped at the window, since with nothing focused the page gets a copy with a new time.
pub fn drop_those_from_loading(game: HTMLElement) {
  opened = now()
  game.on_click(click => if click.time_stamp < opened { click.stop_propagation() }, capture: true)
  window.on_keydown(key => if key.time_stamp < opened { key.stop_propagation() }, capture: true)
}
