// The sky, the cliff and the sea. They run far outside the viewBox, to fill a window of any shape.
import random { Rng }
import ./layout { Layout, Point, slope }

const far = 2400.0

// `dusk` goes from 0 to 1 as the riders get home.
pub view Sky(layout: Layout, dusk: F64) {
  live horizon = layout.sea_level() - 120.0

  <defs>
    <linearGradient id="day" gradientUnits="userSpaceOnUse" x2="0" y1="-120" y2={@horizon}>
      <stop stop-color="#5fb0d8"/>
      <stop offset="0.55" stop-color="#c4e2e2"/>
      <stop offset="1" stop-color="#ffe0a8"/>
    </linearGradient>
    <linearGradient id="night" gradientUnits="userSpaceOnUse" x2="0" y1="-120" y2={@horizon}>
      <stop stop-color="#171d4d"/>
      <stop offset="0.6" stop-color="#8a4a86"/>
      <stop offset="1" stop-color="#ff9459"/>
    </linearGradient>
  </defs>
  <rect x={-far} y={-far} width={far * 3.0} height={far * 2.0} fill="url(#day)"/>
  <g class="slow" style.opacity={dusk * dusk}>
    <rect x={-far} y={-far} width={far * 3.0} height={far * 2.0} fill="url(#night)"/>
    <path class="stars" d={stars}/>
  </g>
  <g class="slow sun" style.transform="translate(-70px, {@horizon - 130.0 * (1.0 - dusk)}px)">
    <circle r="92" opacity="0.14"/>
    <circle r="64" opacity="0.25"/>
    <circle r="42"/>
  </g>
  for i, (x, y) in [(-210.0, 90.0), (90.0, 20.0), (520.0, -30.0), (860.0, 36.0)] key i {
    <g transform="translate({x} {y})" opacity={0.8 - dusk * 0.6}>
      <path
        class="cloud"
        style.animation-delay="{i * -17}s"
        d="M0 0a16 16 0 0 1 22-20a26 26 0 0 1 48-8a19 19 0 0 1 30 12a10 10 0 0 1 10 16z"
      />
    </g>
  }
  <path class="gulls" d="M0 70q7-8 13 0q6-8 13 0m16 -20q5-6 10 0q5-6 10 0m-110 50q5-6 9 0q4-6 9 0"/>
  <g transform="translate(0 {@horizon})">
    <path class="headland" d="M-760 0l90-34 80 8 70-30 110 14 60 20 90-6 110 28z"/>
    <rect class="offing" x={-far} width={far * 2.0} height="200"/>
    <rect
      class="slow shadow"
      style.opacity={dusk * dusk * 0.5}
      x={-far}
      width={far * 2.0}
      height="200"
    />
    <path class="glitter" d="M-112 9h84m-70 12h58m-66 14h36m12 0h22m-50 16h34m-24 18h16"/>
  </g>
}

const stars = scatter_stars()

fn scatter_stars() -> Text {
  var rng = random.new(1), path = ""
  for _ in 0..160 {
    path.add("M{rng.between(-700, 1700)} {rng.between(-400, 240)}h0")
  }

  path
}

pub view Cliff(layout: Layout, seed: Int, dusk: F64) {
  live top = layout.at(layout.terraces - 1, 0.0)
  live quay = layout.at(0, 0.0)
  live rock = cliff_outline(@top, @quay, seed)
  live far_downs = "M{@top.x + 160.0} {@top.y}q260-80 520-50t520-40v90z"
  live near_downs = "M{@top.x + 20.0} {@top.y}q200-44 420-22t560-20v42z"

  <defs>
    <linearGradient id="rock" x2="0" y2="1">
      <stop stop-color="#cf9f76"/>
      <stop offset="1" stop-color="#97695c"/>
    </linearGradient>
    <pattern id="masonry" width="36" height="20" patternUnits="userSpaceOnUse">
      <rect width="36" height="20" fill="#8b7f7c"/>
      <path d="M0 .5h36M0 10.5h36M9 0v10M27 10v10" stroke="#6f6465"/>
    </pattern>
  </defs>
  <path class="downs far" d={@far_downs}/>
  <path class="downs" d={@near_downs}/>
  <path fill="url(#rock)" d={@rock}/>
  <path class="crags" d={crags(@top, @quay, seed)}/>
  <path class="crags lit" d={crags(@top, @quay, -seed)}/>
  <g class="slow shadow" style.opacity={dusk * dusk * 0.55}>
    for outline in [@far_downs, @near_downs, @rock] { <path d={outline}/> }
  </g>
  <rect fill="url(#masonry)" x={@quay.x - 8.0} y={@quay.y} width={far} height="90"/>
}

fn cliff_outline(top: Point, quay: Point, seed: Int) -> Text {
  var rng = random.new(seed), path = "M{far} {top.y}H{top.x - 4.0}", y = top.y
  while y < quay.y + 60.0 {
    y += 18.0 + rng.float() * 18.0
    path.add("L{(top.x - (y - top.y) * slope * 1.4 - rng.float() * 18.0).round()} {y.round()}")
  }

  path + "H{far}z"
}

// Flat facets, scattered over the rock.
fn crags(top: Point, quay: Point, seed: Int) -> Text {
  var rng = random.new(seed), path = ""
  for _ in 0..110 {
    x = top.x + rng.float() * 1700.0
    y = top.y + 24.0 + rng.float() * (quay.y - top.y - 50.0)
    path.add("M{x.round()} {y.round()}l{rng.between(30, 80)} -5l-9 {rng.between(8, 30)}l-18 4z")
  }

  path
}

pub view Sea(layout: Layout) {
  <g transform="translate(0 {layout.sea_level()})">
    <path class="wave back" d={wave}/>
    <g transform="translate(-130 2)">
      <g class="boat">
        <path class="sail" d="M2-12v-62q30 24 34 62zM-3-12v-52q-18 22-27 52z"/>
        <path class="hull" d="M-38-8h80l-14 20h-54z"/>
      </g>
    </g>
    <g transform="translate(-30 9)"><path class="wave" d={wave}/></g>
  </g>
}

const wave = "M{-far} 0" + "q20-7 40 0t40 0".repeat(80) + "v{far}H{-far}z"
