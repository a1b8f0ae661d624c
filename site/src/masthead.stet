// The bar along the top of the page.
import icons { Icon }
import widgets/tabs
import ./advice/advisor
import ./board/shown
import ./plan_menu { PlanMenu }
import ./screens { Screen }
import ./store
import ./words

pub view Masthead(on.help) {
  <header class="dark">
    <img src="/icon.svg" alt="" width="34" height="34"/>
    <hgroup>
      <h1>"Train Mileage and Inspections"</h1>
      <p>"{words.month(store.plan)} · {store.plan.depot} depot"</p>
    </hgroup>
    <tabs.Tabs
      id="screens"
      aria-label="Screens"
      items={Screen.all}
      selected={screens.screen}
      on.select={
        advisor.end_preview()
        screens.show(value)
      }
    >
      view label(screen) { {screen.title} }
    </tabs.Tabs>
    <Totals/>
    <div class="buttons">
      <IconButton
        label="Undo"
        icon={icons.undo_2}
        disabled={not store.can_undo}
        on.click={store.undo()}
      />
      <IconButton
        label="Redo"
        icon={icons.redo_2}
        disabled={not store.can_redo}
        on.click={store.redo()}
      />
      <IconButton label="How it works" icon={icons.circle_question_mark} on.click={on.help()}/>
      <PlanMenu/>
    </div>
  </header>
}

view Totals() {
  <dl>
    <div><dt>"Planned"</dt><dd>{words.km(shown.forecast.km())}</dd></div>
    <div><dt>"Inspections"</dt><dd>"{shown.forecast.inspections()}"</dd></div>
    <div data-tip="The distance that each inspection leaves unused under its limit, added up">
      <dt>"Wasted"</dt>
      <dd>{words.km(shown.forecast.wasted_km())}</dd>
    </div>
  </dl>
}

view IconButton(label: Str, icon: icons.Drawing, ...button) {
  <button class="ghost icon" aria-label={label} data-tip={label} ...><Icon name={icon}/></button>
}
