// The whole picture, from back to front.
import ../rules/town { Town }
import ./layout { Layout }
import ./scenery { Cliff, Sea, Sky }
import ./street { Street }
import ./terrace { Cistern, Ledge }

pub view Scene(town: Town, seed: Int) {
  live layout = Layout(town)
  live at_home = town.riders.filter(rider => rider.is_home())

  <svg
    viewBox="0 0 {@layout.width()} {@layout.height()}"
    preserveAspectRatio="xMaxYMax meet"
    role="img"
    aria-label="The town"
  >
    <Sky layout={@layout} dusk={F64(@at_home.size) / F64(town.riders.size)}/>
    <Cliff layout={@layout} seed={seed}/>
    for terrace, cistern in town.cisterns key terrace {
      <g class="terrace-{terrace}">
        <Street
          layout={@layout}
          lines={town.lines}
          terrace={terrace}
          seed={seed}
          at_home={@at_home.count(rider => rider.home == terrace)}
          is_night={town.is_everyone_home()}
        />
        if cistern.capacity > 0 {
          <Cistern
            layout={@layout}
            terrace={terrace}
            capacity={cistern.capacity}
            level={F64(cistern.water)}
          />
        }
        <Ledge layout={@layout} terrace={terrace}/>
      </g>
    }
    <Sea layout={@layout}/>
  </svg>
}
