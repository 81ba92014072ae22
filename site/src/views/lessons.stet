// All that one life has to teach, in brief.
import icons { Icon }
import ../rules/lineage { Life }
import ./parts { way_icon }

pub view Lessons(life: Life) {
  <ul class="lessons">
    for memory in life.memories {
      <li class.warning-of={not memory.went_well}>
        <span>"{memory.matter.story.title}: "</span>
        <b>
          <Icon name={way_icon(memory.way)}/>
          "{memory.way.title} went {if memory.went_well { "well" } else { "badly" }}"
        </b>
      </li>
    }
  </ul>
}
