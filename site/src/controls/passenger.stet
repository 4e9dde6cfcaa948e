import ../picture/figure { Figure }
import ../rules/riders { Rider }
import ./words { describe_rider }

// A rider among the controls, in a row of cells. A porter takes two.
pub view Passenger(rider: Rider, looks: Int) {
  <svg
    class="passenger"
    class.porter={rider.is_porter()}
    viewBox="-12 -38 24 36"
    role="img"
    aria-label={describe_rider(rider)}
  >
    <Figure rider={rider} looks={looks} is_barrel_down={true}/>
  </svg>
}
