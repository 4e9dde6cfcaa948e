import ../names { terrace_name }
import ../rules/riders { queue_at }
import ../rules/town { Town }
import ./passenger { Passenger }
import ./stop { Stop }

// Those who are waiting at a terrace, if anyone is.
pub view Queue(town: Town, terrace: Size) {
  live waiting = queue_at(town.riders, terrace)

  if not @waiting.is_empty() {
    <section class="queue" aria-label="Queue at the {terrace_name(terrace)}">
      <h3><Stop terrace={terrace}/>" "<span class="muted">"queue"</span></h3>
      <small class="front">"Front"</small>
      <div class="waiting">
        for index in @waiting { <Passenger rider={town.riders[index]} looks={index}/> }
      </div>
    </section>
  }
}
