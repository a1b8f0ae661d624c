// The bar along the top of the page.
import icons { Icon }
import widgets/tabs
import ./advice/advisor
import ./board/shown
import ./plan_menu { PlanMenu }
import ./screens { Screen }
import ./store
import ./words

pub view Masthead() {
  <header class="dark">
    <img src="/icon.svg" alt="" width="34" height="34"/>
    <hgroup>
      <h1>"Train Mileage and Inspections"</h1>
      <p>"{words.month(store.plan)} · {store.plan.depot} depot"</p>
    </hgroup>
    <tabs.Tabs
      id="screens"
      aria-label="Screens"
      items={Screen.all}
      selected={screens.screen}
      on.select={
        advisor.end_preview()
        screens.show(value)
      }
    >
      view label(screen) { {screen.title} }
    </tabs.Tabs>
    <Totals/>
    <div class="buttons">
      <button
        class="ghost icon"
        aria-label="Undo"
        data-tip="Undo"
        disabled={not store.can_undo}
        on.click={store.undo()}
      >
        <Icon name={icons.undo_2}/>
      </button>
      <button
        class="ghost icon"
        aria-label="Redo"
        data-tip="Redo"
        disabled={not store.can_redo}
        on.click={store.redo()}
      >
        <Icon name={icons.redo_2}/>
      </button>
      <PlanMenu/>
    </div>
  </header>
}

view Totals() {
  <dl>
    <div><dt>"Planned"</dt><dd>{words.km(shown.forecast.km())}</dd></div>
    <div><dt>"Inspections"</dt><dd>"{shown.forecast.load.sum()}"</dd></div>
    <div data-tip="The distance that each inspection leaves unused under its limit, added up">
      <dt>"Wasted"</dt>
      <dd>{words.km(shown.forecast.wasted_km(shown.plan.limits))}</dd>
    </div>
  </dl>
}
