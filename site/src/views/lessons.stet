// All that one life has to teach, in brief.
import icons { Icon }
import ../rules/lineage { Life }
import ./parts { topic_icon }
import ./whose_word { WhoseWord }

pub view Lessons(life: Life) {
  <ul class="lessons">
    for memory in life.memories {
      <li class.warning-of={not memory.went_well}>
        <span>
          <Icon name={topic_icon(memory.matter.story.topic)}/>"{memory.matter.story.title}: "
        </span>
        <b>"{memory.way.title} went {if memory.went_well { "well" } else { "badly" }}"</b>
        <WhoseWord life={life.number} memory={memory}/>
      </li>
    }
  </ul>
}
