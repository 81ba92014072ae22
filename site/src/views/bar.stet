// The bar along the top, with what the house has.
import icons { Icon }
import ../game
import ../rules/stores { Store, most }
import ./parts { store_icon }

pub view Bar() {
  <header class="bar">
    <h1>"Advice from Under the Floor"</h1>
    <ul class="stores" aria-label="The household">
      for store in Store.all {
        level = game.current.stores.level(store)
        <li class="store" class.low={level <= 2}>
          <Icon name={store_icon(store)}/>
          <span>"{store.title} "<b>"{level}"</b></span>
          <span class="gauge"><span style.width="{level * 100 / most}%"></span></span>
        </li>
      }
    </ul>
  </header>
}
