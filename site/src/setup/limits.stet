// The screen for the inspections' limits, and for the depot that does them.
import widgets/toasts
import ../rules/plan { Roads }
import ../rules/setup { read_place }
import ../rules/wear { Level, Limits }
import ../store
import ./parts { Mistake, PlaceField }
import ./usage_fields { UsageFields, read_levels, typed }

pub view LimitsScreen() {
  <section class="panel screen limits">
    <header>
      <hgroup>
        <h2>"Limits"</h2>
        <p>
          "A level falls due after its distance or its days, whichever comes first. A heavier inspection counts as the lighter ones too. Each takes one night, on one of the depot's roads."
        </p>
      </hgroup>
    </header>
    // The form starts over if an Undo or another tab changes what it shows.
    <LimitsForm key={(store.plan.depot, store.plan.roads, store.plan.limits)}/>
  </section>
}

view LimitsForm() {
  var depot = "{store.plan.depot}"
  var roads: Int? = Int(store.plan.roads)
  var levels = Level.all.map(level => typed(store.plan.limits.at(level)))
  var problem: Text? = none

  fn save() {
    (a, b, c) = read_levels(@levels, 1)
    place = read_place(@depot, store.plan.places())
      else fail Mistake { text: "Say where the depot is." }
    count = Roads.of(@roads else 0)
      else fail Mistake { text: "The depot has to have from 1 to 99 roads." }
    @problem = none
    limits = Limits { a, b, c }
    if store.change(plan => (plan.depot, plan.roads, plan.limits) = (place, count, limits)) {
      toasts.show("Saved the limits.", kind: :success)
    }
  }

  <form on.submit={save() catch mistake { @problem = mistake.text }}>
    <UsageFields legend="The most that a train may run between inspections" levels={edit @levels}/>
    <div class="pair">
      <PlaceField label="Depot" text={edit @depot}/>
      <label>"Roads, or trains a night" <input inputmode="numeric" value={edit @roads}/></label>
    </div>
    if @problem is some(text) { <p class="alert danger" role="alert">{text}</p> }
    <footer><button class="primary">"Save"</button></footer>
  </form>
}
