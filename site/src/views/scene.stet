// The picture of the town, with the times written in its sky.
import ../game
import ../pictures/house { House }
import ../pictures/land { Land }
import ../pictures/people { Visitor }
import ../rules/lineage { lives }
import ../stories/callers { call_about }
import ./parts { Signs }

pub view Scene() {
  times = game.living.times
  stage = game.current.stage

  <div
    class="scene"
    class.dry={times.is_dry}
    class.night={stage is :dead(_) | :died_out(_)}
    class.dawn={stage.has_lasted()}
  >
    <svg viewBox="0 0 700 480" role="img" aria-label="The house, cut open, between its neighbors">
      <g class="outdoors"><Land times={times}/></g>

      // The key changes at each rebuilding, so that the new house is seen to rise.
      <House saga={game.current} key={game.current.lineage.forgotten().size}/>
      if stage is :facing(matter) { <Visitor party={matter.story.party}/> }
      if stage is :hearing(bequest) | :heard(bequest, _) {
        <Visitor party={call_about(bequest.legacy).caller}/>
      }
    </svg>
    if stage is :born(_) | :facing(_) | :settled(..) | :hearing(_) | :heard(..) {
      <div class="almanac">
        <p class="kicker">"Life {game.living.number} of {lives}"</p>
        <Signs
          times={times}
          beside={game.current.lineage.ancestors.last()?.times else times}
          aria-label="The present times"
        />
      </div>
    }
  </div>
}
