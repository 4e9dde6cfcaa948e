import ../rules/town { Town, in_cars, in_cisterns }

// Where every bucket in the town is.
pub view Ledger(town: Town) {
  <section aria-label="Water">
    <Share place="cisterns" label="in cisterns" count={in_cisterns(town.cisterns)}/>
    <Share place="cars" label="in cars" count={in_cars(town.lines)}/>
    <Share place="sea" label="in the sea" count={town.sea}/>
  </section>
}

view Share(place: Literal, label: Str, count: Int) {
  <div class="share {place}" style.flex-grow={count}>
    <span class="drops">
      for drop in 0..count { <i></i> }
    </span>
    <span><b>{count}</b>" {label}"</span>
  </div>
}
