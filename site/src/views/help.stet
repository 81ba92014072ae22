// How to play.
import widgets/dialog
import ../rules/saga { lives, matters_in_a_life, stakes }
import ../rules/stores { most }

pub view Help(on.close) {
  <dialog.Dialog aria-label="How to play" class="help" on.close={on.close()}>
    <h2 tabindex="-1" autofocus>"How to play"</h2>
    <p>"Keep your house alive for {lives} lives. Each life settles {matters_in_a_life} matters."</p>
    <h3>"The times decide"</h3>
    <p>
      "Every matter can be met with an open hand, a closed hand or joined hands. Whether that goes "
      "well depends on the times, which are written in the sky, and never on luck. You win or lose "
      "{stakes} grain, kin or standing."
    </p>
    <h3>"The dead don't know that"</h3>
    <p>
      "Each ancestor recalls the most similar thing in their own life. They urge what went well and "
      "warn against what went badly. Their own times are on their grave, with whatever has changed "
      "struck out. A choice wins 1 standing if more of them urge it than warn against it, and costs "
      "1 if it's the other way round."
    </p>
    <h3>"Three names"</h3>
    <p>
      "When a fourth must be buried, the house is rebuilt and you choose one of the three to forget. "
      "Their advice is gone for good. Their walls go on giving, and their oaths go on costing."
    </p>
    <h3>"Running out"</h3>
    <p>
      "The house holds up to {most} of each thing, and hard times take some as each life begins. "
      "Grain or standing that you can't pay is paid in kin. With no kin left, the hearth goes cold."
    </p>
    <button type="button" class="primary" on.click={on.close()}>"Back to the house"</button>
  </dialog.Dialog>
}
