// The houses and trees of a terrace. A house lights up when its rider gets home.
import random
import ../rules/line { Line }
import ./layout { Layout, lived_in, plot_width, track_width }

type Building = house | cypress | olive

data Plot { building: Building, inland: F64, height: F64, paint: Int, door: Int? = none }

// Plots run from the cistern to the edge of the picture, wherever there's no track or shelter.
fn plots_of(layout: Layout, lines: [Line], terrace: Size, seed: Int) -> List<Plot> {
  var rng = random.stream(seed, terrace), plots = List<Plot>()
  for place in -16..5 {
    inland = layout.door_of(0) + F64(place) * plot_width
    if inland < 115.0 or is_on_a_track(layout, lines, terrace, inland) { continue }
    if layout.street - plot_width / 2.0 < inland and place < 0 { continue }
    door = if 0 <= place < lived_in { some(place) } else { none }
    if door is none and rng.chance(0.15) { continue }
    is_house = door is not none or rng.chance(0.55)
    building: Building = if is_house { :house } else if rng.chance(0.5) { :cypress } else { :olive }
    plots.push(Plot {
      building,
      inland,
      height: F64(rng.between(54, 92)),
      paint: rng.below(5),
      door,
    })
  }

  plots
}

fn is_on_a_track(layout: Layout, lines: [Line], terrace: Size, inland: F64) -> Bool {
  for index, line in lines {
    is_near = (layout.tracks[index] - inland).abs() < track_width(line) / 2.0 + 16.0
    if is_near and line.bottom <= terrace <= line.top { return true }
  }

  false
}

pub view Street(
  layout: Layout,
  lines: List<Line>,
  terrace: Size,
  seed: Int,
  at_home: Int,
  is_night: Bool,
) {
  live plots = plots_of(layout, lines, terrace, seed)

  <g transform={layout.at(terrace, layout.street).translation()}><Shelter/></g>
  for i, plot in @plots key i {
    <g transform={layout.at(terrace, plot.inland).translation()}>
      match plot.building {
        :house => <House
          plot={plot}
          is_lit={is_night or (plot.door is some(door) and door < at_home)}
        />
        :cypress => <path
          class="cypress"
          d="M-2 0v-6q-20-14 2-{plot.height - 10.0}q22 {plot.height - 24.0} 2 {plot.height - 10.0}v6z"
        />
        :olive => <Olive/>
      }
    </g>
  }
}

view House(plot: Plot, is_lit: Bool) {
  <g class="house paint-{plot.paint}" class.lit={is_lit}>
    <rect class="wall" x="-22" y={-plot.height} width="44" height={plot.height}/>
    <rect class="shade" x="15" y={-plot.height} width="7" height={plot.height}/>
    <path
      class="roof"
      d="M-26 {-plot.height}l{if plot.paint % 2 == 0 { "26-19 26 19" } else { "8-13h36l8 13" }}z"
    />
    <path class="door" d="M-6 0v-15a6 6 0 0 1 12 0v15z"/>
    <path class="windows" d="M-14 {9.0 - plot.height}h9v13h-9zm17 0h9v13h-9z"/>
    if plot.height > 72.0 {
      <path class="windows" d="M-14 {32.0 - plot.height}h9v13h-9zm17 0h9v13h-9z"/>
    }
  </g>
}

// Riders queue here when the cars that are going their way are full.
view Shelter() {
  <rect class="shelter" x="4" y="-52" width="74" height="52"/>
  <path class="bench" d="M12 0v-11h58v11M12-18h58"/>
  <path class="awning" d="M0-50l6-11h70l6 11z"/>
}

view Olive() {
  <path class="trunk" d="M-3 0l1-22h4l1 22z"/>
  <path class="olive" d="M-12-16a11 11 0 0 1-3-21a15 15 0 0 1 29-1a11 11 0 0 1-2 22z"/>
}
