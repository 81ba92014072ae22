// The three places under the floor, and what is said from them.
import icons { Icon }
import widgets/dialog
import ../game
import ../pictures/bones { Bones }
import ../rules/counsel { Advice, Echo }
import ../rules/lineage { Life, most_remembered }
import ../rules/matter { Matter }
import ../rules/saga { Saga }
import ../rules/stage { bequest_at_hand, matter_at_hand }
import ./lessons { Lessons }
import ./parts { Signs, kind_icon, ordinal, way_icon }
import ./prospect { outlook }
import ./whose_word { WhoseWord }

pub view Floor() {
  ancestors = game.current.lineage.ancestors

  <section class="floor" aria-label="Under the floor">
    for ancestor in ancestors { <Grave ancestor={ancestor}/> }
    for place in ancestors.size..most_remembered { <EmptyPlace place={place}/> }
  </section>
}

view EmptyPlace(place: Int) {
  <p class="vacant">
    <svg viewBox="0 0 120 80" aria-hidden="true"><Bones has_beads={false}/></svg>
    match place {
      0 => "The founder will lie here. Until then, there is nobody to ask."
      1 => "A place for the second life, who may disagree with the first."
      else => "The last place. After this one, someone must be forgotten."
    }
  </p>
}

view Grave(ancestor: Life) {
  live advice = game.current.voices().first_where(advice => advice.speaker == ancestor.number)

  // An ancestor's times are compared with those of whoever they will advise next.
  live times = match game.current.stage {
    :dead(coming) if game.living.has_heir() => coming
    :dead(_) | :left(_) | :departed | :died_out(_) => ancestor.times
    else => game.living.times
  }

  <article
    class="grave life-{ancestor.number}"
    class.speaking={game.current.is_speaking(ancestor.number)}
  >
    <header>
      <svg viewBox="0 0 120 80" aria-hidden="true">
        <ellipse class="pit" cx="60" cy="41" rx="57" ry="36"/>
        <Bones has_beads={true}/>
      </svg>
      <h3>{ancestor.shown_name()}" "<small>"the {ordinal(ancestor.number)} life"</small></h3>
      <Signs
        times={ancestor.times}
        beside={@times}
        aria-label="The times of {ancestor.shown_name()}"
      />
    </header>
    if @advice is some(advice) {
      <Voice advice={advice}/>
    } else if game.current.witness() is some(told) and told.speaker == ancestor.number {
      <blockquote>"“{told.memory.telling()}”"</blockquote>
      <WhoseWord life={told.speaker} memory={told.memory}/>
      <p class="verdict">"I was there, and I bear witness."</p>
    } else if bequest_at_hand(game.current.stage) is none {
      <Lessons life={ancestor}/>
    }
    if game.current.stage is :dead(_) { <LeftToWitness maker={ancestor.number}/> }
    if game.current.stage is :dead(_) and game.current.lineage.is_full() {
      <button type="button" class="forget" on.click={ask_to_forget(ancestor)}>
        "Forget {ancestor.shown_name()}"
      </button>
    }
  </article>
}

view LeftToWitness(maker: Int) {
  left = game.current.left_to_witness(maker)

  <div class="to-witness">
    <p>
      if left.is_empty() { "Has nothing left to witness" } else { "Could still witness" }
    </p>
    <ul>
      for (legacy, prospect) in left key legacy {
        <li>
          <Icon name={kind_icon(legacy.kind)}/>
          <span>
            "{legacy.title} "
            if outlook(prospect) is some(words) { <small>{words}</small> }
          </span>
        </li>
      }
    </ul>
  </div>
}

fn cost_of_forgetting(saga: Saga, number: Int) -> Text {
  titles = saga.left_to_witness(number).map(((legacy, _)) => "“{legacy.title}”")
  fate = if saga.lineage.living.has_heir() { "remain" } else { "be settled as the house leaves" }

  "The name and the advice will be gone for good. Any walls and obligations will {fate}. "
    + if titles.is_empty() {
      "Nothing will lose its witness."
    } else {
      "There will be no witness for {titles.join(" or ")}."
    }
}

action ask_to_forget(ancestor: Life) {
  skip if running

  number = ancestor.number
  shown = copy game.current
  is_sure = await dialog.confirm(
    "Forget {ancestor.shown_name()}?",
    detail: cost_of_forgetting(shown, number),
    accept: "Let the name go",
    decline: "Not yet",
    is_destructive: true,
  )

  // Another tab may have played on while the question was open.
  if is_sure and game.current == shown { game.play(:bury(number)) }
}

view Voice(advice: Advice) {
  way = advice.memory.way
  matter = matter_at_hand(game.current.stage) else panic("advice is always about a matter")
  label = matter.story.choice(way).label

  <blockquote>"“{advice.memory.telling()}”"</blockquote>
  <WhoseWord life={advice.speaker} memory={advice.memory}/>
  <p class="verdict {advice.stance.name}">
    <Icon name={way_icon(way)}/>
    match advice.stance {
      :urges => <span>"So {way.advice}. "<small>"Choose “{label}”."</small></span>
      :warns => <span>"So do not {way.advice}. "<small>"Don't choose “{label}”."</small></span>
    }
  </p>
  <p class="aside">
    if game.current.stage is :facing(_) {
      "{resemblance(advice.memory.matter, matter)}"
    } else {
      "{hindsight(advice, matter)}"
    }
  </p>
}

fn resemblance(recalled: Matter, matter: Matter) -> Text {
  if recalled == matter { return "The very same thing happened then." }

  story = matter.story
  shared = Echo.all
    .filter(echo => echo.is_between(recalled, matter))
    .filter_map(echo => match echo {
      :topic => some(story.topic.title)
      :party => some(story.party.title)
      :trouble => some(story.trouble.title)
      :very_same => none
    })

  "What it has in common: {shared.join(" · ")}"
}

fn hindsight(advice: Advice, matter: Matter) -> Str {
  if matter.goes_well(advice.memory.way, game.living.times) == (advice.stance == :urges) {
    "This time, that was good advice."
  } else {
    "This time, that was bad advice."
  }
}
