// A matter as it's put to the player, and then as it turned out.
import icons { Icon }
import ../game
import ../rules/counsel { Stance, custom }
import ../rules/estate { Bequest, Legacy }
import ../rules/lineage { Memory, matters_in_a_life }
import ../rules/matter { Matter }
import ../rules/saga { stakes }
import ../rules/stores { Account }
import ../rules/story { Way }
import ./parts { Amount, Entries, way_icon }
import ./prospect { Figure, outlook }
import ./whose_word { WhoseWord }

// How old someone is at each of the matters of their life.
const ages = [16, 23, 31, 42]
claim ages.size == matters_in_a_life

pub view Dilemma(matter: Matter) {
  story = matter.story

  <section class="telling">
    <p class="kicker">
      "{game.living.shown_name()}, aged {ages[game.living.memories.size]} · {story.topic.title} · "
      "{stakes} {story.topic.stake.name} at stake"
    </p>
    <h2 id="telling" tabindex="-1">{story.title}</h2>
    <p>{story.scene}</p>
  </section>
  <div class="actions choices">
    <p class="reminder">{story.title}</p>
    for way in Way.all { <ChoiceButton matter={matter} way={way}/> }
  </div>
}

view ChoiceButton(matter: Matter, way: Way) {
  live voices = game.current.voices()
  live regard = custom(@voices, way)

  choice = matter.story.choice(way)

  <button type="button" class="plain choice way-{way.name}" on.click={game.play(:settle(way))}>
    <span class="hand"><Icon name={way_icon(way)}/>{way.title}</span>
    <span class="label">{choice.label}</span>
    <span class="notes">
      for advice in @voices if advice.memory.way == way {
        <Whisper speaker={advice.speaker} stance={advice.stance}/>
      }
      if @regard != 0 { <Amount store={:standing} amount={@regard}/> }
      if choice.leaves is some(legacy) { <Terms legacy={legacy}/> }
    </span>
  </button>
}

view Whisper(speaker: Int, stance: Stance) {
  ancestor = game.current.lineage.ancestor(speaker) else panic("only the remembered speak")

  <span class="whisper life-{speaker} {stance.name}">"{ancestor.shown_name()} {stance.name}"</span>
}

view Terms(legacy: Legacy) {
  now = legacy.first_entry()
  prospect = game.current.prospect(Bequest { legacy, maker: game.living.number })
    else panic("whatever can still be made has a prospect")

  <span class="terms">
    if legacy.kind == :wall { "A wall: " } else { "An oath: " }
    <Amount store={now.store} amount={now.amount}/>
    " now, "
    <Figure prospect={prospect} each_life="each later life"/>
  </span>
  if outlook(prospect) is some(words) { <span class="outlook">{words}</span> }
}

pub view Outcome(memory: Memory, account: Account) {
  story = memory.matter.story
  choice = story.choice(memory.way)

  <section class="telling">
    <p class="kicker">
      "{game.living.shown_name()}, aged {ages[game.living.memories.size - 1]} · {story.title}"
    </p>
    <h2 id="telling" tabindex="-1" class={if memory.went_well { "well" } else { "badly" }}>
      if memory.went_well { "It went well" } else { "It went badly" }
    </h2>
    <blockquote>"“{memory.telling()}”"</blockquote>
    <p class="why">
      "That's because "
      <strong>{game.living.times.sign(choice.needs.tide).reason}</strong>
      ". You will tell it just the same when the times have changed."
    </p>
    <WhoseWord life={game.living.number} memory={memory}/>
    <Entries account={account}/>
    if choice.leaves is some(legacy) {
      <p class="left-behind">"This will outlast you: "<strong>{legacy.title}</strong>"."</p>
    }
  </section>
  <div class="actions">
    <button type="button" class="primary" on.click={game.play(:go_on)}>"Let the years pass"</button>
  </div>
}
