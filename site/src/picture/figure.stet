import ../rules/riders { Rider }

// A rider stands at the origin, in the color and the number of their home. `looks` picks the face.
// A porter's barrel is on their head, unless it's been put down beside them.
pub view Figure(rider: Rider, looks: Int, is_barrel_down: Bool = false) {
  <g
    class="terrace-{rider.home} skin-{looks % 3}"
    class.unloaded={is_barrel_down and rider.is_porter()}
  >
    if rider.is_porter() {
      <path class="barrel" d="M-9-47h18q4 6.5 0 13h-18q-4-6.5 0-13zM-4-47v13M4-47v13"/>
    }
    <path class="legs" d="M-4-5v4M4-5v4"/>
    <path class="coat" d="M-10-4v-11q0-8 8-8h4q8 0 8 8v11z"/>
    <circle class="head" cy="-28" r="6.5"/>
    match looks % 4 {
      0 => <path class="hair" d="M-7-28a7 7 0 0 1 14 0q-6-1-9-4q-1 3-5 4z"/>
      1 => <path class="hat" d="M-9-30h18v-2h-3.5a5.5 5 0 0 0-11 0h-3.5z"/>
      2 => <path class="hair red" d="M-8-23q-1-12 8-12t8 12q-4-4-4-8q-8 1-9 2z"/>
      else => <path class="hat" d="M-7-30h17v-2l-4-1q-6-6-13 0z"/>
    }
    <text y="-7.5">{rider.home + 1}</text>
  </g>
}
