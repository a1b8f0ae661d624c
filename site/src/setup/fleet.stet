// The screen that lists the trains, with when each level first falls due.
import fields
import icons { Icon }
import extra/data_table
import widgets/toasts
import ../rules/forecast { Track }
import ../rules/plan { Train }
import ../rules/wear { Level }
import ../store
import ../words
import ./parts { RowButtons }
import ./train_form { TrainForm }

// `a`, `b` and `c` are the days on which those levels fall due, for sorting.
data TrainRow {
  index: Size,
  name: Text,
  start: Text,
  a: Int,
  b: Int,
  c: Int,
  km: Int,
  wasted_km: Int,
}

TrainRow is fields.Fields

type Form = adding | changing(Train)

pub view Fleet() {
  var form: Form? = none

  live rows = List.filled_by(store.plan.trains.size, index => row_of(index))
  live columns = [
    data_table.column("name", "Train"),
    data_table.column("start", "Starts at"),
    data_table.column("a", "A falls due", width: 170),
    data_table.column("b", "B falls due", width: 170),
    data_table.column("c", "C falls due", width: 170),
    data_table.column("km", "Planned, km"),
    data_table.column("wasted_km", "Wasted, km"),
    data_table.actions_column("Change", width: 96),
  ]
  live table = data_table.table(@rows, row => "{row.index}", @columns, is_paged: false)

  <section class="panel screen">
    <header>
      <hgroup>
        <h2>"Fleet"</h2>
        <p>
          "Each level's date is the first day that the train couldn't finish, if it had no more inspections. Beyond the month, it's taken to keep up its daily average."
        </p>
      </hgroup>
      <button class="primary" on.click={@form = :adding}>
        <Icon name={icons.plus}/>"Add a train"
      </button>
    </header>
    <data_table.Table table={@table} label="Fleet" empty="There are no trains yet.">
      view cell(row, field) {
        train = store.plan.trains.get(row.index) else return
        match field {
          "name" => <b>{row.name}</b>
          "start" => "{row.start}"
          "km" => "{row.km.with_commas()}"
          "wasted_km" => "{row.wasted_km.with_commas()}"
          "actions" => <RowButtons
            name={row.name}
            on.edit={@form = :changing(train)}
            on.remove={remove(row.index)}
          />
          else => if Level.from_name(field) is some(level) {
            <FirstDue level={level} track={store.forecast.tracks[row.index]}/>
          }
        }
      }
    </data_table.Table>
    if @form is some(form) {
      <TrainForm
        train={if form is :changing(train) { some(train) } else { none }}
        on.close={@form = none}
      />
    }
  </section>
}

view FirstDue(level: Level, track: Track) {
  due = track.first_due(level, store.plan.limits)

  "{words.due_date(due, store.plan)} "
  <small>"by {due.cause.name}"</small>
}

fn row_of(index: Size) -> TrainRow {
  (train, track, limits) =
    (store.plan.trains[index], store.forecast.tracks[index], store.plan.limits)
  TrainRow {
    index,
    name: train.name,
    start: train.start,
    a: track.first_due(:a, limits).day,
    b: track.first_due(:b, limits).day,
    c: track.first_due(:c, limits).day,
    km: track.km(),
    wasted_km: track.wasted_km(limits),
  }
}

fn remove(index: Size) {
  name = copy store.plan.trains[index].name
  if store.change(plan => _ = plan.trains.remove(index)) { toasts.show("Removed {name}.") }
}
