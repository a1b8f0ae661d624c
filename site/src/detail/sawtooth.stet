// A small chart of the distance since one level's last inspection. It climbs with each duty, and
// drops on the night of an inspection.
import ../rules/schedule { Day }
import ../rules/wear { Level }

const height = 100
const day_width = 10

pub view Sawtooth(level: Level, days: [Day], limit_km: Int, marked: Size) {
  top_km = max(limit_km, days.map(day => day.evening.at(level).km).max() else 0)
  width = days.size * day_width
  line = points(level, days, top_km)
  limit_y = y_of(limit_km, top_km)

  <svg
    viewBox="0 0 {width} {height}"
    preserveAspectRatio="none"
    role="img"
    aria-label="Distance since the last {level.letter}, over the month"
  >
    <rect class="marked" x={marked * day_width} y="0" width={day_width} height={height}/>
    <polygon points="0,{height} {line} {width},{height}"/>
    <polyline points={line}/>
    <line x1="0" x2={width} y1={limit_y} y2={limit_y}/>
  </svg>
}

fn y_of(km: Int, top_km: Int) -> Int { height - km * height / top_km }

fn points(level: Level, days: [Day], top_km: Int) -> Text {
  var corners = List<Text>()
  for n, day in days {
    corners.push("{n * day_width},{y_of(day.morning.at(level).km, top_km)}")
    corners.push("{(n + 1) * day_width},{y_of(day.evening.at(level).km, top_km)}")
  }

  corners.join(" ")
}
