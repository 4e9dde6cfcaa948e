import ../state/saved_game

pub view DamageNotice() {
  <div class="alert warning" role="alert">
    <span>"Some saved progress couldn't be read."</span>
    <button on.click={saved_game.dismiss_damage()}>"Dismiss"</button>
  </div>
}
