// The screen for the inspections' limits, and for the depot that does them.
import widgets/toasts
import ../level_badge { LevelBadge }
import ../rules/plan { Roads }
import ../rules/setup { read_place }
import ../rules/wear { DaysOut, Level, Limits, max_days_out }
import ../store
import ./parts { Mistake, PlaceField }
import ./usage_fields { UsageFields, read_levels, read_number, typed }

pub view LimitsScreen() {
  <section class="panel screen limits">
    <header>
      <hgroup>
        <h2>"Limits"</h2>
        <p>
          "A level falls due after its distance or its days, whichever comes first. A heavier inspection counts as the lighter ones too. Each takes one of the depot's roads for a night, and for one more after each day out of service."
        </p>
      </hgroup>
    </header>
    // The form starts over if an Undo or another tab changes what it shows.
    <LimitsForm key={(store.plan.depot, store.plan.roads, store.plan.limits)}/>
  </section>
}

view LimitsForm() {
  var depot = "{store.plan.depot}"
  var roads: Int? = Int(store.plan.roads)
  var levels = Level.all.map(level => typed(store.plan.limits.at(level)))
  var days_out = Level.all.map(level => "{store.plan.limits.days_out.at(level)}")
  var problem: Text? = none

  fn save() {
    (a, b, c) = read_levels(@levels, 1)
    limits = Limits { a, b, c, days_out: read_days_out(@days_out) }
    place = read_place(@depot, store.plan.places())
      else fail Mistake { text: "Say where the depot is." }
    count = Roads.of(@roads else 0)
      else fail Mistake { text: "The depot has to have from 1 to 99 roads." }
    @problem = none
    if store.change(plan => (plan.depot, plan.roads, plan.limits) = (place, count, limits)) {
      toasts.show("Saved the limits.", kind: :success)
    }
  }

  <form on.submit={save() catch mistake { @problem = mistake.text }}>
    <UsageFields legend="The most that a train may run between inspections" levels={edit @levels}/>
    <DaysOutFields days={edit @days_out}/>
    <div class="pair">
      <PlaceField label="Depot" text={edit @depot}/>
      <label>"Roads, or trains a night" <input inputmode="numeric" value={edit @roads}/></label>
    </div>
    if @problem is some(text) { <p class="alert danger" role="alert">{text}</p> }
    <footer><button class="primary">"Save"</button></footer>
  </form>
}

// The fields hold text, so that a fraction reaches this too, and is refused in the same words.
fn read_days_out(entered: [Text]) -> DaysOut {
  var days = List<Int>()
  for index, level in Level.all {
    number = entered[index].trim().to_int()
    days.push(read_number(number, 0, max_days_out, "{level.letter}'s days out of service"))
    if index > 0 and days[index] < days[index - 1] {
      lighter = Level.all[index - 1].letter
      fail Mistake {
        text: "{level.letter} includes {lighter}, so it can't have fewer days out of service than {lighter}.",
      }
    }
  }

  DaysOut { a: days[0], b: days[1], c: days[2] }
}

view DaysOutFields(edit days: List<Text>) {
  <fieldset>
    <legend>"Days out of service"</legend>
    for index, level in Level.all key index {
      <div class="level">
        <LevelBadge level={level} data-tip={level.title}/>
        <input
          aria-label="{level.letter} days out of service"
          inputmode="numeric"
          value={edit @days[index]}
        />
      </div>
    }
  </fieldset>
}
