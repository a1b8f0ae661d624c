// The screen that lists the duties, and the form that adds or changes one.
import fields
import icons { Icon }
import extra/data_table
import widgets/toasts
import ../board/faces { tint }
import ../rules/plan { Code, Duty, DutyKm, max_code_size, max_duty_km }
import ../rules/setup { read_place }
import ../store
import ./parts { FormDialog, Mistake, PlaceField, RowButtons, explain }

data DutyRow { code: Code, from: Text, to: Text, km: Int, days_covered: Int }
DutyRow is fields.Fields

type Form = adding | changing(Code, Duty)

pub view Duties() {
  var form: Form? = none

  live rows = store.plan.duties.map((code, duty) => row_of(code, duty))
  live columns = [
    data_table.column("code", "Code"),
    data_table.column("from", "Starts from"),
    data_table.column("to", "Ends at"),
    data_table.column("km", "Distance, km"),
    data_table.column("days_covered", "Days with one train"),
    data_table.actions_column("Change", width: 96),
  ]
  live table = data_table.table(@rows, row => "{row.code}", @columns, is_paged: false)

  <section class="panel screen">
    <header>
      <hgroup>
        <h2>"Duties"</h2>
        <p>
          "A duty is one train's work for a day. Each has to be run by exactly one train, every day."
        </p>
      </hgroup>
      <button class="primary" on.click={@form = :adding}>
        <Icon name={icons.plus}/>"Add a duty"
      </button>
    </header>
    <data_table.Table table={@table} label="Duties" empty="There are no duties yet.">
      view cell(row, field) {
        duty = store.plan.duties.get(row.code) else return
        match field {
          "code" => <b class="code-chip" data-place={tint(duty.to, store.plan.places())}>
            {row.code}
          </b>
          "km" => "{row.km.with_commas()}"
          "days_covered" => "{row.days_covered} of {store.plan.days()}"
          "actions" => <RowButtons
            name={row.code}
            on.edit={@form = :changing(row.code, duty)}
            on.remove={remove(row.code)}
          />
          else => "{@table.cell_text(row, field)}"
        }
      }
    </data_table.Table>
    if @form is some(form) { <DutyForm form={form} on.close={@form = none}/> }
  </section>
}

fn row_of(code: Code, duty: Duty) -> DutyRow {
  var days_covered = 0
  for day in 0..store.plan.days() { days_covered += Int(store.plan.cover(code, day) == 1) }

  DutyRow { code, from: duty.from, to: duty.to, km: duty.km, days_covered }
}

fn remove(code: Code) {
  if store.change(plan => setup.remove_duty(edit plan, code)) {
    toasts.show("Removed {code}, and took it off the roster.")
  }
}

view DutyForm(form: Form, on.close) {
  var shown = if form is :changing(code, duty) { some((code, duty)) } else { none }
  var code = "{@shown?.0 else ""}"
  var from = "{if form is :changing(_, duty) { duty.from } else { store.plan.depot }}"
  var to = "{if form is :changing(_, duty) { duty.to } else { store.plan.depot }}"
  var km: Int? = if form is :changing(_, duty) { some(Int(duty.km)) } else { none }
  var problem: Text? = none

  fn save() {
    new_code = Code.of(@code.trim().upper_ascii())
      else fail Mistake { text: "A code has 1 to {max_code_size} letters and digits." }
    start = read_place(@from, store.plan.places())
      else fail Mistake { text: "Say where the duty starts." }
    end = read_place(@to, store.plan.places() + [start])
      else fail Mistake { text: "Say where the duty ends." }
    distance = DutyKm.of(@km else -1)
      else fail Mistake { text: "The distance has to be from 0 to {max_duty_km.with_commas()} km." }
    (seen, duty) = (copy @shown, Duty { from: start, to: end, km: distance })
    is_saved = store.change(plan => setup.put_duty(edit plan, seen, new_code, duty)) catch refusal {
      fail Mistake { text: explain(refusal) }
    }

    if is_saved { on.close() }
  }

  <FormDialog
    title={if @shown is some((name, _)) { "Duty {name}" } else { "New duty" }}
    problem={@problem}
    on.close={on.close()}
    on.save={save() catch mistake { @problem = mistake.text }}
  >
    <div class="pair">
      <label>"Code" <input autocapitalize="characters" value={edit @code}/></label>
      <label>"Distance in km" <input inputmode="numeric" value={edit @km}/></label>
      <PlaceField label="Starts from" text={edit @from}/>
      <PlaceField label="Ends at" text={edit @to}/>
    </div>
  </FormDialog>
}
