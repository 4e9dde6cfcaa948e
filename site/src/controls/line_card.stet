// A line's controls. Each unit of weight is one cell wide, so the longer row is the heavier car.
import icons { Icon }
import ../names { line_letter, terrace_name }
import ../picture/warning { WarningBadge }
import ../rules/riders { head_count }
import ../rules/town { Town }
import ../search/culprit { blames_line }
import ../state/dead_end
import ../state/hint
import ../state/player
import ../state/selection
import ./passenger { Passenger }
import ./stop { Stop }
import ./words { forecast }

pub view LineCard(town: Town, index: Size) {
  live line = town.lines[index]
  live letter = line_letter(index)
  live is_ready = town.would_move(index)
  live cells = max(town.upper_weight(index) - @line.water + @line.tank, town.lower_weight(index))
  live is_culprit = blames_line(dead_end.culprit, index)
  live is_hinted = hint.line == index

  task come_into_view {
    run while @is_hinted

    Window.scroll_into_view("card-{index}")
  }

  <fieldset
    style.--cells={@cells}
    id="card-{index}"
    aria-label="Line {@letter}"
    class.express={@line.is_express()}
    class.hinted={@is_hinted}
    class.culprit={@is_culprit}
    disabled={town.is_everyone_home()}
  >
    <h3>
      <span class="letter">{@letter}</span>
      <Stop terrace={@line.top}/>
      <span class="muted">
        if @line.is_express() { "express to" } else { "to" }
      </span>
      <Stop terrace={@line.bottom}/>
    </h3>
    <div class="load upper" role="group" aria-label="Upper car">
      <b class="weight"><Icon name={icons.arrow_down}/>{town.upper_weight(index)}</b>
      <Passengers town={town} index={index} terrace={@line.top}/>
      for bucket in 1..=@line.tank { <Bucket town={town} index={index} bucket={bucket}/> }
    </div>
    <div class="load lower" role="group" aria-label="Lower car">
      <b class="weight"><Icon name={icons.arrow_up}/>{town.lower_weight(index)}</b>
      <Passengers town={town} index={index} terrace={@line.bottom}/>
      if town.lower_weight(index) == 0 { <small class="muted">"empty"</small> }
    </div>
    if @is_culprit { <WarningBadge/> }
    <button
      class="look"
      aria-label="Preview line {@letter}"
      aria-expanded={selection.previewed == index}
      aria-controls="preview"
      on.click={selection.toggle_preview(index)}
    >
      <Icon name={icons.eye}/>"Preview"
    </button>
    <button
      class="release"
      class.ready={@is_ready}
      aria-label="Release line {@letter}"
      aria-describedby="forecast-{index}"
      on.click={player.play(:release(index))}
    >
      "Release"
      <small id="forecast-{index}">
        if player.is_just_released(index) { "rolling…" } else { {forecast(town, index)} }
      </small>
    </button>
    <Supplies town={town} index={index}/>
  </fieldset>
}

// These are in words, since a cell in the rows above would read as weight.
view Supplies(town: Town, index: Size) {
  line = town.lines[index]
  cistern = town.cisterns[line.top]
  above = line.seats - head_count(town.riders, index, line.top)
  below = line.seats - head_count(town.riders, index, line.bottom)

  <p class="supplies">
    <span>"{terrace_name(line.top)} cistern: "<b>"{cistern.water} of {cistern.capacity}"</b></span>
    <span>"Free seats: "<b>{above}</b>" above, "<b>{below}</b>" below"</span>
  </p>
}

view Passengers(town: Town, index: Size, terrace: Size) {
  for i, rider in town.riders if rider.is_in_car(index, terrace) key i {
    <Passenger rider={rider} looks={i}/>
  }
}

// Pressing an empty bucket fills the tank up to it, and pressing a full one pours back from it on.
view Bucket(town: Town, index: Size, bucket: Int) {
  live line = town.lines[index]
  live is_full = bucket <= @line.water

  <button
    class="plain bucket"
    class.dry={bucket > @line.water + town.cisterns[@line.top].water}
    aria-label="Line {line_letter(index)}, bucket {bucket}"
    aria-pressed={@is_full}
    on.click={player.set_tank(index, if @is_full { bucket - 1 } else { bucket })}
  >
    <Icon name={icons.droplet}/>
  </button>
}
