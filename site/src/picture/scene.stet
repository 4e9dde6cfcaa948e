// The whole picture, from back to front.
import ../rules/town { Move, Town }
import ./figure { Figure }
import ./layout { Layout }
import ./pose { at_rest }
import ./scenery { Cliff, Sea, Sky }
import ./street { Street }
import ./terrace { Cistern, Ledge }
import ./tram { Cable, Car, Track, Wheel }

pub view Scene(town: Town, seed: Int, on.move: Move) {
  live layout = Layout(town)
  live pose = at_rest(@layout, town)
  live at_home = town.riders.filter(rider => rider.is_home())

  <svg
    viewBox="0 0 {@layout.width()} {@layout.height()}"
    preserveAspectRatio="xMaxYMax meet"
    style.--span={@layout.width()}
    role="img"
    aria-label="The town"
  >
    <Sky layout={@layout} dusk={F64(@at_home.size) / F64(town.riders.size)}/>
    <Cliff layout={@layout} seed={seed}/>
    for terrace, cistern in town.cisterns key terrace {
      <g class="terrace-{terrace}">
        <Street
          layout={@layout}
          lines={town.lines}
          terrace={terrace}
          seed={seed}
          at_home={@at_home.count(rider => rider.home == terrace)}
          is_night={town.is_everyone_home()}
        />
        if cistern.capacity > 0 {
          <Cistern
            layout={@layout}
            terrace={terrace}
            capacity={cistern.capacity}
            level={@pose.cisterns[terrace]}
          />
        }
        <Ledge layout={@layout} terrace={terrace}/>
      </g>
    }
    for index, line in town.lines key index {
      pair = @pose.pairs[index]
      <g id="line-{index}">
        <Track layout={@layout} index={index} line={line}/>
        <Cable layout={@layout} index={index} line={line} pair={pair}/>
        for side, car in [pair.left, pair.right] key side {
          is_upper = (side == 0) == line.is_left_car_up
          <Car
            line={line}
            pose={car}
            class.upper={is_upper}
            on.click={if is_upper { on.move(:fill(index)) }}
          />
        }
        <Wheel
          layout={@layout}
          index={index}
          line={line}
          pair={pair}
          is_ready={town.refusal(:release(index)) is none}
          on.click={on.move(:release(index))}
        />
      </g>
    }
    for index, rider in town.riders key index {
      <g
        class="rider"
        transform={@pose.riders[index].at.translation()}
        opacity={@pose.riders[index].opacity}
      >
        <Figure rider={rider} looks={index}/>
      </g>
    }
    <Sea layout={@layout}/>
  </svg>
}
