// The current cell's train: its night, its duty, and how near it is to each level's limit.
import extra/data_table/cells { Cell }
import ../advice/advisor
import ../board/cursor
import ../board/shown
import ../level_badge { LevelBadge }
import ../rules/forecast { Track }
import ../rules/plan { Plan }
import ../rules/wear { Level }
import ../store
import ../words
import ./sawtooth { Sawtooth }

pub view TrainDetail() {
  at = cursor.cell else return
  track = shown.forecast.tracks[at.line]

  <section class="panel detail" aria-label="The selected train">
    <header>
      <h2>"{shown.plan.trains[at.line].name} on {words.day(shown.plan, at.column)}"</h2>
      <p>{words.work(at.line, at.column, shown.plan, track)}</p>
    </header>
    <Night at={at} plan={shown.plan} track={track}/>
    if words.stay(at.column, shown.plan, track) is some(text) {
      <p class="stay" data-level={track.days[at.column].stay.held_for()}>{text}</p>
    }
    <ul>
      for level in Level.all {
        <LevelRow level={level} day={at.column} plan={shown.plan} track={track}/>
      }
    </ul>
  </section>
}

view Night(at: Cell, plan: Plan, track: Track) {
  booked = plan.trains[at.line].bookings[at.column]
  is_at_depot = track.nights[at.column] == plan.depot

  <div class="night">
    <p>{night_text(at.column, plan, track)}</p>
    if is_at_depot or booked is not none {
      <div class="segmented" role="group" aria-label="Book an inspection for the night before">
        for level in Level.all {
          <button
            class="small"
            aria-label="Book {level.letter}"
            aria-pressed={booked == level}
            disabled={not is_at_depot and booked != level}
            on.click={book(at, if booked == level { none } else { level })}
          >
            "Book {level.letter}"
          </button>
        }
      </div>
    }
  </div>
}

fn book(at: Cell, level: Level?) {
  advisor.end_preview()
  store.change(plan => plan.trains[at.line].bookings[at.column] = level)
}

fn night_text(night: Size, plan: Plan, track: Track) -> Text {
  place = "The night before is spent at {track.nights[night]}"
  level = track.days[night].inspection else return "{place}."
  left: Int = plan.limits.at(level).km - track.days[night].arrival.at(level).km
  "{place}, with its {level.letter} done {words.km(left.abs())} {if left < 0 { "past" } else { "short of" }} the limit."
}

view LevelRow(level: Level, day: Size, plan: Plan, track: Track) {
  used = track.days[day].evening.at(level)
  limit = plan.limits.at(level)

  <li data-level={level}>
    <LevelBadge level={level} data-tip={level.title}/>
    <div>
      <p class="used">
        <span class.over={used.km > limit.km}>
          <b>{used.km.with_commas()}</b>" of {words.km(limit.km)}"
        </span>
        ", "
        <span class.over={used.days > limit.days}>
          <b>"{used.days}"</b>" of {limit.days.with_noun("day", "days")}"
        </span>
      </p>
      <p class="falls-due">{due_text(level, day, plan, track)}</p>
      if track.next_inspection(level, day) is some(night) {
        <p class="planned">"Planned the night before {words.day(plan, night)}"</p>
      }
    </div>
    <Sawtooth level={level} days={track.days} limit_km={limit.km} marked={day}/>
  </li>
}

fn due_text(level: Level, day: Size, plan: Plan, track: Track) -> Text {
  if not track.days[day].morning.at(level).is_within(plan.limits.at(level)) { return "Overdue" }
  "Due {words.due(track.falls_due(level, day, plan.limits), plan)}"
}
