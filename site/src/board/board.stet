// The month's grid: a row for each train, and under those the depot's load and the duties' cover.
import locale
import extra/data_table/cells { Cell }
import ../rules/plan { Plan }
import ../store
import ./cursor
import ./duty_tile { DutyTile }
import ./faces { Face, Lens, faces }
import ./totals { CoverRow, DepotRow }

pub view Board(lens: Lens) {
  <div class="scroller">
    <table
      id="board"
      class="board"
      role="grid"
      tabindex="0"
      aria-multiselectable="true"
      aria-activedescendant={cursor.cell.map(cursor.id_of)}
      on.keydown={cursor.press(event)}
      aria-label="Duties by train and day"
      style.min-width="{150 + 34 * store.plan.days()}px"
    >
      <thead><DayHeadings plan={store.plan}/></thead>
      <tbody>
        for index, _ in store.plan.trains key index { <TrainRow index={index} lens={lens}/> }
      </tbody>
      <tfoot>
        <DepotRow plan={store.plan} load={store.forecast.load}/>
        <CoverRow plan={store.plan}/>
      </tfoot>
    </table>
  </div>
}

view DayHeadings(plan: Plan) {
  <tr>
    <th scope="col" class="name">"Train"</th>
    <td class="eve" aria-hidden="true"></td>
    for day in 0..plan.days() {
      date = plan.date(day)
      <th scope="col" class.weekend={date.weekday() > 5}>
        <small>{locale.date(date, :short_weekday)}</small>
        "{date.day}"
      </th>
    }
    <th scope="col" class="total">"km"</th>
  </tr>
}

view TrainRow(index: Size, lens: Lens) {
  train = store.plan.trains.get(index) else return
  track = store.forecast.tracks[index]

  <tr>
    <th scope="row" class="name">{train.name}<small>"from {train.start}"</small></th>
    <td class="eve" aria-hidden="true"></td>
    for day, face in faces(index, store.plan, track, lens) key day {
      <DayCell at={Cell { line: index, column: day }} face={face}/>
    }
    <td class="total">{track.km().with_commas()}</td>
  </tr>
}

view DayCell(at: Cell, face: Face) {
  live is_selected = cursor.block?.has(at) == true

  <td
    id={cursor.id_of(at)}
    class="day"
    class.current={cursor.cell == at}
    aria-selected={@is_selected}
    aria-label={face.description}
    on.pointerdown={
      if cursor.entry?.cell == at { return }
      cursor.leave_entry()
      cursor.go_to(at, extend: event.shift)
    }
    on.dblclick={if cursor.entry is none { cursor.begin_entry() }}
  >
    <DutyTile face={face}/>
    if cursor.entry is some(entry) and entry.cell == at {
      <input
        aria-label="Duty code"
        autofocus
        autocapitalize="characters"
        autocomplete="off"
        spellcheck="false"
        value={entry.text}
        on.input={cursor.set_entry(value)}
        on.blur={cursor.leave_entry()}
      />
    }
  </td>
}
