// The small line that says who urged or warned against the choice in one of a life's memories.
import ../game
import ../rules/counsel { whose_word }
import ../rules/lineage { Memory }

pub view WhoseWord(life: Int, memory: Memory) {
  if whose_word(game.current.lineage, life, memory) is some(line) {
    <p class="whose-word">{line}</p>
  }
}
