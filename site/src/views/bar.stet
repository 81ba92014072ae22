// The bar along the top, with what the house has, the help and a way to start over.
import icons { Icon }
import widgets/dialog
import widgets/tooltips
import ../game
import ../rules/stores { Store, most }
import ./help { Help }
import ./parts { store_icon }

pub view Bar() {
  var shows_help = false

  <header class="bar">
    <h1>"Advice from Under the Floor"</h1>
    <ul class="stores" aria-label="The household">
      for store in Store.all {
        level = game.current.stores.level(store)
        <li class="store" class.low={level <= 2}>
          <Icon name={store_icon(store)}/>
          <span class="title">"{store.title} "</span>
          <b>"{level}"</b>
          <span class="gauge"><span style.width="{level * 100 / most}%"></span></span>
        </li>
      }
    </ul>
    <div class="tools">
      <button
        type="button"
        class="ghost icon"
        aria-label="How to play"
        data-tip="How to play"
        on.click={@shows_help = true}
      >
        <Icon name={icons.circle_question_mark}/>
      </button>
      <button
        type="button"
        class="ghost icon"
        aria-label="Start over"
        data-tip="Start over"
        on.click={ask_to_start_over()}
      >
        <Icon name={icons.rotate_ccw}/>
      </button>
    </div>
  </header>
  <tooltips.Tooltips/>
  if @shows_help { <Help on.close={@shows_help = false}/> }
}

action ask_to_start_over() {
  skip if running

  shown = copy game.current
  is_sure = await dialog.confirm(
    "Abandon this house?",
    detail: "Everyone in it, and everyone under it, will be forgotten.",
    accept: "Abandon it",
    decline: "Stay",
    is_destructive: true,
  )
  if is_sure { game.start_over(shown) }
}
