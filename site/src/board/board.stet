// The month's grid: a row for each train, and under those the depot's load and the duties' cover.
import locale
import ../rules/plan { Plan }
import ../store
import ./duty_tile { DutyTile }
import ./faces { Lens, faces }
import ./totals { CoverRow, DepotRow }

pub view Board(lens: Lens) {
  <div class="scroller">
    <table
      class="board"
      aria-label="Duties by train and day"
      style.min-width="{150 + 34 * store.plan.days()}px"
    >
      <thead><DayHeadings plan={store.plan}/></thead>
      <tbody>
        for index, _ in store.plan.trains key index { <TrainRow index={index} lens={lens}/> }
      </tbody>
      <tfoot>
        <DepotRow plan={store.plan} load={store.forecast.load}/>
        <CoverRow plan={store.plan}/>
      </tfoot>
    </table>
  </div>
}

view DayHeadings(plan: Plan) {
  <tr>
    <th scope="col" class="name">"Train"</th>
    <td class="eve" aria-hidden="true"></td>
    for day in 0..plan.days() {
      date = plan.date(day)
      <th scope="col" class.weekend={date.weekday() > 5}>
        <small>{locale.date(date, :short_weekday)}</small>
        "{date.day}"
      </th>
    }
    <th scope="col" class="total">"km"</th>
  </tr>
}

view TrainRow(index: Size, lens: Lens) {
  train = store.plan.trains.get(index) else return
  track = store.forecast.tracks[index]

  <tr>
    <th scope="row" class="name">{train.name}<small>"from {train.start}"</small></th>
    <td class="eve" aria-hidden="true"></td>
    for day, face in faces(index, store.plan, track, lens) key day {
      <td id="cell-{index}-{day}" class="day" aria-label={face.description}>
        <DutyTile face={face}/>
      </td>
    }
    <td class="total">{track.km().with_commas()}</td>
  </tr>
}
