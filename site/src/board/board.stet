// The month's grid: a row for each train, and under those the depot's load and the duties' cover.
import locale
import extra/data_table/cells { Cell }
import ../rules/plan { Plan }
import ../advice/advisor
import ./cursor
import ./dragging
import ./keys
import ./shown
import ./sizes
import ./typing
import ./duty_tile { DutyTile }
import ./faces { Face, Lens, faces }
import ./totals { CoverRow, DepotRow }

pub view Board(lens: Lens) {
  <div id="days" class="scroller">
    <table
      id="board"
      class="board"
      role="grid"
      tabindex="0"
      aria-multiselectable="true"
      on.focus={advisor.end_preview()}
      aria-activedescendant={cursor.cell.map(cursor.id_of)}
      on.keydown={keys.key_down(event)}
      aria-label="Duties by train and day"
      style.min-width="{sizes.least_width(shown.plan.days())}px"
      style.--name-width="{sizes.name_width}px"
      style.--eve-width="{sizes.eve_width}px"
      style.--total-width="{sizes.total_width}px"
      style.--day-height="{sizes.day_height}px"
    >
      <thead><DayHeadings plan={shown.plan}/></thead>
      <tbody
        on.pointerdown={advisor.end_preview()}
        on.pointermove={dragging.move(event)}
        on.pointerup={dragging.finish(event)}
        on.pointercancel={dragging.cancel()}
        on.dblclick={if typing.entry is none { typing.begin_entry() }}
      >
        for index, _ in shown.plan.trains key index { <TrainRow index={index} lens={lens}/> }
      </tbody>
      <tfoot>
        <DepotRow plan={shown.plan} load={shown.forecast.load}/>
        <CoverRow plan={shown.plan}/>
      </tfoot>
    </table>
  </div>
}

view DayHeadings(plan: Plan) {
  <tr>
    <th scope="col" class="name">"Train"</th>
    <td class="eve" aria-hidden="true"></td>
    for day in 0..plan.days() {
      date = plan.date(day)
      <th scope="col" class.weekend={date.weekday() > 5}>
        <small>{locale.date(date, :short_weekday)}</small>
        "{date.day}"
      </th>
    }
    <th scope="col" class="total">"km"</th>
  </tr>
}

view TrainRow(index: Size, lens: Lens) {
  train = shown.plan.trains.get(index) else return
  track = shown.forecast.tracks[index]

  <tr class.untouched={advisor.preview is some(tried) and not tried.remedy.trains().has(index)}>
    <th scope="row" class="name">{train.name}<small>"from {train.start}"</small></th>
    <td class="eve" aria-hidden="true"></td>
    for day, face in faces(index, shown.plan, track, lens) key day {
      <DayCell at={Cell { line: index, column: day }} face={face}/>
    }
    <td class="total">{track.km().with_commas()}</td>
  </tr>
}

view DayCell(at: Cell, face: Face) {
  live is_selected = (dragging.target else cursor.block)?.has(at) == true
  live has_handle =
    typing.entry is none and cursor.block?.bottom == at.line and cursor.block?.right == at.column

  <td
    id={cursor.id_of(at)}
    class="day"
    class.changed={shown.is_changed(at)}
    class.crowded={advisor.trouble == :overfull(at.column)}
    class.current={cursor.cell == at}
    aria-selected={@is_selected}
    aria-label={face.description}
    on.pointerdown={dragging.begin_selecting(at, event)}
  >
    <DutyTile face={face}/>
    if @has_handle {
      <i class="handle" on.pointerdown={dragging.begin_repeating(at, event)}></i>
    }
    if typing.entry is some(entry) and entry.cell == at {
      <input
        aria-label="Duty code"
        autofocus
        autocapitalize="characters"
        autocomplete="off"
        spellcheck="false"
        value={entry.text}
        on.input={typing.set_entry(value)}
        on.blur={typing.leave_entry()}
      />
    }
  </td>
}
