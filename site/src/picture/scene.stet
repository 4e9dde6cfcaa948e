// The whole picture, from back to front.
import ../rules/preview { Preview }
import ../rules/town { Move, Town }
import ../search/culprit { Culprit, blames_line }
import ./figure { Figure }
import ./fireworks { Fireworks }
import ./ghosts { Ghosts }
import ./layout { Layout }
import ./motion { Motion, Stream }
import ./pose { PairPose, at_rest }
import ./scenery { Cliff, Sea, Sky }
import ./street { Street }
import ./terrace { Cistern, Ledge, Pipe }
import ./tram { Cable, Car, Track, Wheel, hub_of }
import ./warning { WarningSign }

// While a motion is playing, the picture may be a few moves behind `town`.
pub view Scene(
  town: Town,
  motion: Motion?,
  preview: Preview?,
  culprit: Culprit?,
  seed: Int,
  is_festive: Bool,
  on.move: Move,
) {
  live layout = Layout(town)
  live pose = motion?.pose(@layout) else at_rest(@layout, town)
  live at_home = (motion?.before.riders else town.riders).filter(rider => rider.is_home())
  live dusk = F64(@at_home.size) / F64(town.riders.size)

  <svg
    viewBox="0 0 {@layout.width()} {@layout.height()}"
    preserveAspectRatio="xMaxYMax meet"
    style.--span={@layout.width()}
    role="img"
    aria-label="The town"
  >
    <Sky layout={@layout} dusk={@dusk}/>
    if is_festive { <Fireworks width={@layout.width()}/> }
    <Cliff layout={@layout} seed={seed} dusk={@dusk}/>
    for terrace, cistern in town.cisterns key terrace {
      <g id="terrace-{terrace}" class="terrace-{terrace}">
        <Street
          layout={@layout}
          lines={town.lines}
          terrace={terrace}
          seed={seed}
          at_home={@at_home.count(rider => rider.home == terrace)}
          is_night={@at_home.size == town.riders.size}
        />
        <Ledge layout={@layout} terrace={terrace}/>
        if cistern.capacity > 0 {
          <Pipe layout={@layout} lines={town.lines} terrace={terrace}/>
          <Cistern
            layout={@layout}
            terrace={terrace}
            capacity={cistern.capacity}
            level={@pose.cisterns[terrace]}
            is_culprit={culprit == Culprit.water(terrace)}
          />
        }
      </g>
    }
    for index, pair in @pose.pairs key index {
      <Tramway
        layout={@layout}
        town={town}
        index={index}
        pair={pair}
        is_culprit={blames_line(culprit, index)}
        on.move={on.move(value)}
      />
    }
    for index, pose in @pose.riders key index {
      <g class="rider" transform={pose.at.translation()} opacity={pose.opacity}>
        <Figure rider={town.riders[index]} looks={index}/>
      </g>
    }
    <Sea layout={@layout}/>
    if motion is some(moving) {
      for i, stream in moving.streams(@layout) key i { <Water stream={stream}/> }
    }
    if preview is some(:goes(outcome)) { <Ghosts layout={@layout} outcome={outcome}/> }
  </svg>
}

view Tramway(
  layout: Layout,
  town: Town,
  index: Size,
  pair: PairPose,
  is_culprit: Bool,
  on.move: Move,
) {
  live line = town.lines[index]

  <g id="line-{index}" class.culprit={is_culprit}>
    <Track layout={layout} index={index} line={@line}/>
    <Cable layout={layout} index={index} line={@line} pair={pair}/>
    for side, car in [pair.left, pair.right] key side {
      is_upper = (side == 0) == @line.is_left_car_up
      <Car
        line={@line}
        pose={car}
        class.upper={is_upper}
        on.click={if is_upper { on.move(:fill(index)) }}
      />
    }
    <Wheel
      layout={layout}
      index={index}
      line={@line}
      pair={pair}
      is_ready={town.would_move(index)}
      on.click={on.move(:release(index))}
    />
    if is_culprit {
      <g
        class="warning-sign"
        transform="{hub_of(layout, index, @line).translation()} translate(54 -8)"
      >
        <WarningSign/>
      </g>
    }
  </g>
}

view Water(stream: Stream) {
  <g class="stream">
    <path d={stream.path}/>
    <path class="foam" d={stream.path}/>
    if stream.splash is some(splash) {
      <path class="foam" transform={splash.translation()} d="M-4 6q-8-30-26-6M4 6q8-30 26-6"/>
    }
  </g>
}
