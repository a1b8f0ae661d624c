// One train's day. The night before it is its left edge, so that's where an inspection is drawn.
import ../level_badge { LevelBadge }
import ./faces { Face }

pub view DutyTile(face: Face) {
  <div
    class="tile"
    class.spare={face.code is none}
    class.fault={face.has_fault}
    class.held={face.held_for is not none}
    data-place={face.tint}
  >
    if face.overrun_from_percent is some(percent) { <i class="beyond" style.left="{percent}%"></i> }
    <b class="code" class.long={(face.code?.size else 0) > 2}>{face.code else "·"}</b>
    <small>{face.small_print}</small>
    <i class="gauge" style.width="{face.percent_used}%"></i>
  </div>
  if face.held_for is some(level) { <i class="band" data-level={level}></i> }
  if face.has_clash { <b class="clash" aria-hidden="true">"!"</b> }
  if face.falls_due is some(level) { <i class="due" data-level={level}></i> }
  if face.inspection is some(level) {
    <LevelBadge level={level} class="night" class.by-hand={face.booked == level}/>
  } else if face.booked is some(level) {
    <LevelBadge level={level} class="night by-hand missed"/>
  }
}
