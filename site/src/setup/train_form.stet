// The form that adds a train, or changes how one begins the month.
import unicode
import ../rules/plan { Train }
import ../rules/setup { read_place }
import ../rules/wear { Level, Wear }
import ../store
import ./parts { FormDialog, Mistake, PlaceField, explain }
import ./usage_fields { UsageFields, read_levels, typed }

pub view TrainForm(train: Train?, on.close) {
  var name = "{train?.name else ""}"
  var start = "{train?.start else store.plan.depot}"
  var levels = Level.all.map(level => typed((train?.wear else Wear {}).at(level)))
  var problem: Text? = none

  fn save() {
    new_name = unicode.trim(@name)
    if new_name.is_empty() { fail Mistake { text: "Give the train a name." } }
    place = read_place(@start, store.plan.places())
      else fail Mistake { text: "Say where the train begins the month." }
    (a, b, c) = read_levels(@levels, 0)
    wear = Wear { a, b, c }
    is_saved = store.change(
      plan => setup.put_train(edit plan, train, new_name, place, wear)
    ) catch refusal {
      fail Mistake { text: explain(refusal) }
    }

    if is_saved { on.close() }
  }

  <FormDialog
    title={train?.name else "New train"}
    problem={@problem}
    on.close={on.close()}
    on.save={save() catch mistake { @problem = mistake.text }}
  >
    <div class="pair">
      <label>"Name" <input value={edit @name}/></label>
      <PlaceField label="Begins the month at" text={edit @start}/>
    </div>
    <UsageFields legend="Run since each level was last done" levels={edit @levels}/>
  </FormDialog>
}
