// The bar along the top of the page.
import icons { Icon }
import ./store
import ./words

pub view Masthead(children: view()) {
  <header class="dark">
    <img src="/icon.svg" alt="" width="34" height="34"/>
    <hgroup>
      <h1>"Train Mileage and Inspections"</h1>
      <p>"{words.month(store.plan)} · {store.plan.depot} depot"</p>
    </hgroup>
    children()
    <div class="buttons">
      <button
        class="ghost icon"
        aria-label="Undo"
        data-tip="Undo"
        disabled={not store.can_undo}
        on.click={store.undo()}
      >
        <Icon name={icons.undo_2}/>
      </button>
      <button
        class="ghost icon"
        aria-label="Redo"
        data-tip="Redo"
        disabled={not store.can_redo}
        on.click={store.redo()}
      >
        <Icon name={icons.redo_2}/>
      </button>
    </div>
  </header>
}
