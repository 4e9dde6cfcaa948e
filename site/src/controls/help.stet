import icons { Icon }
import widgets/dialog
import widgets/shortcuts
import ./keys { commands_for }

pub view Help(on.close) {
  <dialog.Dialog class="help" aria-label="How to play" on.close={on.close()}>
    <header>
      <h2>"How to play"</h2>
      <button class="ghost icon" aria-label="Close" on.click={on.close()}>
        <Icon name={icons.x}/>
      </button>
    </header>
    <p>"Get everyone home in as few releases as you can. Par is the fewest there can be."</p>
    <Basics/>
    <p>
      <b>"Call back takes back the latest release, and keeps your pouring. "</b>
      "That line's upper car returns with the water that it set off with, so you can change a bucket and try again. Other cars keep what they hold now, unless a cistern would be left short or overfull. Undo takes back the pouring too. Both are free."
    </p>
    <p>
      "Use each line's card, or the picture: press an upper car to add a bucket, and its wheel to release the brake. Filling and pouring back cost nothing. These keys work with any line's letter."
    </p>
    <shortcuts.Sheet commands={commands_for(1)}/>
  </dialog.Dialog>
}

pub view Basics() {
  <ul>
    <li>
      <Icon name={icons.scale}/>
      <span>
        <b>"The heavier car goes down. "</b>
        "A rider weighs one bucket, and a porter two. The upper car has to outweigh the lower, so a tie won't do."
      </span>
    </li>
    <li>
      <Icon name={icons.droplets}/>
      <span>
        <b>"Water never comes back up. "</b>
        "A car empties into the cistern where it lands. What overflows, or reaches the Quay, is lost to the sea."
      </span>
    </li>
    <li>
      <Icon name={icons.users}/>
      <span>
        <b>"Riders know their way. "</b>
        "They take any free seat toward the terrace whose number they wear, and change lines by themselves."
      </span>
    </li>
    <li>
      <Icon name={icons.list_ordered}/>
      <span>
        <b>"The front of a queue boards first. "</b>
        "A town's riders have a fixed order, so a newcomer may be placed ahead of someone who has waited."
      </span>
    </li>
    <li>
      <Icon name={icons.eye}/>
      <span>
        <b>"Preview looks one release ahead. "</b>
        "It shows where riders and water would go if you added the fewest buckets that would move a line, and released it. A line's need is the fewest buckets in all that would move it. Previewing isn't a move, and won't warn of a dead end."
      </span>
    </li>
  </ul>
}
