// Rockets over the town, for a game at par. Each takes the color of a terrace.
pub view Fireworks(width: F64) {
  for i, (across, y) in [(0.0, 40.0), (0.42, 0.0), (0.8, 20.0), (0.22, -50.0), (0.6, -70.0)] key i {
    <g class="terrace-{i}" transform="translate({across * width} {y})">
      <g class="burst" style.animation-delay="{i * 530}ms">
        for ray in 0..14 {
          <path d="M0 20v6m0 9v11m0 8v14" transform="rotate({ray * 360 / 14})"/>
        }
      </g>
    </g>
  }
}
