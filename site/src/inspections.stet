// The depot's list for the month: every inspection, and the distance that it wastes.
import browser
import csv
import fields
import icons { Icon }
import time { Date }
import extra/data_table
import ./level_badge { LevelBadge }
import ./rules/forecast { Forecast }
import ./rules/plan { Plan }
import ./rules/wear { Level }
import ./store
import ./words

// `due_day` is the day on which the level would have fallen due, which `due` puts into words.
// `back_day` is the first day after those on which this inspection holds the train.
data Visit {
  night: Size,
  train_index: Size,
  date: Date,
  train: Text,
  level: Text,
  run_km: Int,
  wasted_km: Int,
  due_day: Int,
  due: Text,
  back_day: Int,
  is_by_hand: Bool,
}

Visit is fields.Fields

fn visits(plan: Plan, forecast: Forecast) -> List<Visit> {
  var found = List<Visit>()
  for night in 0..plan.days() {
    for index, track in forecast.tracks {
      day = track.days[night]
      level = day.inspection else continue
      due = track.deadline(night, plan.limits)
      found.push(Visit {
        night,
        train_index: index,
        date: plan.date(night),
        train: plan.trains[index].name,
        level: level.letter,
        run_km: day.arrival.at(level).km,
        wasted_km: day.wasted_km(plan.limits),
        due_day: due?.day else night,
        due: due.map(it => words.due(it, plan)) else "Overdue",
        back_day: night + plan.limits.days_out.at(level),
        is_by_hand: plan.trains[index].bookings[night] == level,
      })
    }
  }

  found
}

fn download(rows: [Visit]) {
  var sheet = csv.Writer.for_people(',', [:general, :words])
  sheet.write_row([
    "Night before", "Train", "Level", "Run, km", "Wasted, km", "Falls due", "Back in service",
  ])
  for row in rows {
    sheet.write_row([
      "{row.date}",
      row.train,
      row.level,
      "{row.run_km}",
      "{row.wasted_km}",
      row.due,
      "{store.plan.date(row.back_day)}",
    ])
  }

  // Excel needs the byte-order mark to read the file as UTF-8.
  Files.download(File(["\u{feff}{sheet.take_text()}"], "inspections-{store.plan.month}.csv"))
}

pub view Inspections() {
  live rows = visits(store.plan, store.forecast)
  live columns = [
    data_table.column("date", "Night before", width: 120),
    data_table.column("train", "Train", filter: true),
    data_table.column("level", "Level", filter: true, width: 240),
    data_table.column("run_km", "Run, km", width: 100),
    data_table.column("wasted_km", "Wasted, km"),
    data_table.column("due_day", "Would fall due", width: 230),
    data_table.column("back_day", "Back in service", width: 140),
  ]
  live table =
    data_table.table(@rows, row => "{row.night} {row.train_index}", @columns, is_paged: false)
  live listed = @table.rows_at(@table.positions)

  <section class="panel screen">
    <header>
      <hgroup>
        <h2>"Inspections"</h2>
        <p>
          "Each is put on the train's last night at {store.plan.depot} that's still in time, unless it's booked by hand, or moves back over spare days to be done before a duty. What's left of its level's distance is wasted."
        </p>
      </hgroup>
      <button disabled={@listed.is_empty()} on.click={download(@listed)}>
        <Icon name={icons.download}/>"Download as CSV"
      </button>
    </header>
    <div class="row">
      <data_table.Filter table={@table} field="train"/>
      <data_table.Filter table={@table} field="level"/>
      <p class="end muted sum">
        "{@listed.size.with_noun("inspection", "inspections")}, wasting {words.km(@listed.sum(row => row.wasted_km))}"
      </p>
    </div>
    <data_table.Table
      table={@table}
      label="Inspections"
      empty="No inspection falls due this month."
      style.max-height="68vh"
    >
      view cell(row, field) {
        match field {
          "date" => "{words.day(store.plan, row.night)}"
          "train" => <b>{row.train}</b>
          "level" => <LevelName visit={row}/>
          "run_km" => "{row.run_km.with_commas()}"
          "wasted_km" => "{row.wasted_km.with_commas()}"
          "back_day" => "{words.day(store.plan, row.back_day)}"
          else => "{row.due}"
        }
      }
    </data_table.Table>
  </section>
}

view LevelName(visit: Visit) {
  level = Level.all.first_where(it => it.letter == visit.level) else return

  <LevelBadge level={level}/>
  " {level.title}"
  if visit.is_by_hand { ", booked by hand" }
}
