// How to play.
import widgets/dialog
import ../rules/hearing { amount, lives_until_heard }
import ../rules/lineage { lives, matters_in_a_life }
import ../rules/saga { stakes }
import ../rules/stores { most }

pub view Help(on.close) {
  <dialog.Dialog aria-label="How to play" class="help" on.close={on.close()}>
    <h2 tabindex="-1" autofocus>"How to play"</h2>
    <p>"Keep your house alive for {lives} lives. Each life settles {matters_in_a_life} matters."</p>
    <h3>"The times decide"</h3>
    <p>
      "Every matter can be met with an open hand, a closed hand or joined hands. Whether that goes "
      "well depends on the times, which are written in the sky, and never on luck. You win or lose "
      "{stakes} grain, kin or standing."
    </p>
    <h3>"The dead don't know that"</h3>
    <p>
      "Each ancestor recalls the most similar thing in their own life. They urge what went well and "
      "warn against what went badly. Their own times are on their grave, with whatever has changed "
      "struck out. A choice wins 1 standing if more of them urge it than warn against it, and costs "
      "1 if it's the other way round. A small line under a memory names those who urged that choice "
      "or warned against it at the time, for as long as you remember them."
    </p>
    <h3>"Three names"</h3>
    <p>
      "When a fourth must be buried, the house is rebuilt and you choose one of the three to forget. "
      "Their advice is gone for good. Their walls go on giving, and their oaths go on costing."
    </p>
    <h3>"Hearings"</h3>
    <p>
      "Someone comes about each wall and oath once, {lives_until_heard} lives after it was made, just "
      "before the funeral, if the house is still here. Only its maker can bear witness, and only if you still remember them. "
      "A paid oath takes no more, and a wall that's given up gives no more."
    </p>
    <ul class="prices">
      <li>
        "Paying an oath costs {-amount(:oath, :end, true)} of its store with a witness, and "
        "{-amount(:oath, :end, false)} without."
      </li>
      <li>"Putting it off costs {-amount(:oath, :keep, true)} standing either way."</li>
      <li>
        "Keeping a wall is free with a witness, and costs {-amount(:wall, :keep, false)} grain without."
      </li>
      <li>
        "Giving it up brings {amount(:wall, :end, true)} grain with a witness, and nothing without."
      </li>
    </ul>
    <h3>"Leaving"</h3>
    <p>
      "After the last funeral, every oath that's left is paid and every wall given up, at the same "
      "prices. The three names that you carry are your witnesses. The house is ranked on what remains."
    </p>
    <h3>"Running out"</h3>
    <p>
      "The house holds up to {most} of each thing, and hard times take some as each life begins. "
      "Grain or standing that you can't pay is paid in kin. With no kin left, the hearth goes cold."
    </p>
    <button type="button" class="primary" on.click={on.close()}>"Back to the house"</button>
  </dialog.Dialog>
}
