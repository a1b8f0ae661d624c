// Works out what each cell of the board shows, so that the views only have to draw it.
import ../rules/forecast { Track }
import ../rules/plan { Code, Place, Plan }
import ../rules/problems { Fault, faults }
import ../rules/wear { Level }
import ../words

const tints = 7

// The small print under each duty's code.
pub type Lens = night | since(Level)

pub data Face {
  code: Code?,
  tint: Int,
  small_print: Text,
  inspection: Level?,
  booked: Level?,
  held_for: Level?,
  has_clash: Bool,
  falls_due: Level?,  // The limit that this duty would have crossed, but for an inspection.
  percent_used: Int,
  overrun_from_percent: Int?,
  has_fault: Bool,
  description: Text,
}

// The style sheet has a tint for the depot, and a few that the other places take in turn.
pub fn tint(place: Place, places: [Place]) -> Int {
  position = places.find(place) else panic("every place in a plan is listed")
  if position == 0 { 0 } else { (position - 1) % tints + 1 }
}

pub fn faces(index: Size, plan: Plan, track: Track, lens: Lens) -> List<Face> {
  train = plan.trains[index]
  places = plan.places()
  gauged = if lens is :since(level) { level } else { Level.a }
  var row = List<Face>()
  for n, day in track.days {
    found = faults(train, track, n, plan)
    used = day.evening.at(gauged)
    limit = plan.limits.at(gauged)
    row.push(Face {
      code: train.codes[n],
      tint: tint(track.nights[n + 1], places),
      small_print: if lens is :night { initials(track.nights[n + 1]) } else { thousands(used.km) },
      inspection: day.inspection,
      booked: train.bookings[n],
      held_for: day.stay.held_for(),
      has_clash: day.clash() is not none,
      falls_due: none,
      percent_used: min(100, max(used.km * 100 / limit.km, used.days * 100 / limit.days)),
      overrun_from_percent: overrun_from_percent(found, day.km),
      has_fault: not found.is_empty(),
      description: describe(index, n, found, plan, track),
    })
  }

  for night, day in track.days {
    due = track.deadline(night, plan.limits) else continue
    if edit row.get(due.day) is some(face) { face.falls_due = day.inspection }
  }

  row
}

fn initials(place: Place) -> Text {
  var letters = ""
  for letter in place.chars {
    if letters.char_count() < 3 { letters.push_char(letter) }
  }

  letters
}

// Rounds down, so that a train that's within its limit never looks as if it were past it.
fn thousands(km: Int) -> Text {
  if km < 100_000 { "{km / 1000}.{km % 1000 / 100}k" } else { "{km / 1000}k" }
}

expect [thousands(0), thousands(7990), thousands(128_500)] == ["0.0k", "7.9k", "128k"]

fn overrun_from_percent(found: [Fault], km: Int) -> Int? {
  for fault in found {
    if fault is :overrun(_, how) {
      return if how is :partway(after) { after * 100 / km } else { 0 }
    }
  }

  none
}

fn describe(index: Size, day: Size, found: [Fault], plan: Plan, track: Track) -> Text {
  work = words.work(index, day, plan, track)
  var text = "{plan.trains[index].name}, {words.day(plan, day)}: {work}."
  if track.days[day].inspection is some(level) { text.add(" {level.title} the night before.") }
  if words.stay(day, plan, track) is some(held) { text.add(" {held}") }
  for fault in found { text.add(" {words.fault(fault, index, day, plan, track)}") }

  text
}
