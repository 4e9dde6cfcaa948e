// The moves that the picture has yet to finish showing. The player never waits for it: it plays
// them in order, and hurries when it falls behind.
import ../picture/motion { Motion }

var motions: List<Motion> = []
var prefers_stillness = false

pub live showing: Motion? = if @prefers_stillness { none } else { @motions.first() }

pub fn show(take motion: Motion) {
  @prefers_stillness = Window.matches_media("(prefers-reduced-motion: reduce)")
  @motions.push(motion)
}

pub fn cut() { @motions = [] }

pub fn is_rolling(line: Size) -> Bool {
  @motions.any(motion => motion.move == :release(line) and motion.is_riding())
}

task play {
  run while not @motions.is_empty()

  var last_frame = await Window.next_frame()
  loop {
    now = await Window.next_frame()
    advance((now - last_frame) / 1000.0)
    last_frame = now
  }
}

fn advance(seconds: F64) {
  if @motions.is_empty() { return }
  haste = F64(@motions.size)
  @motions[0].progress += seconds * haste / @motions[0].seconds()
  if @motions[0].progress >= 1.0 { _ = @motions.remove(0) }
}
