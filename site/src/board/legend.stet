// What the board's colors and marks mean. During a preview, it says so in their place.
import ../advice/advisor
import ../level_badge { LevelBadge }
import ../rules/wear { Level }
import ../store
import ./faces { tint }

pub view Legend() {
  places = store.plan.places()

  <div class="legend" class.previewing={advisor.preview is not none}>
    if advisor.preview is not none {
      <p role="status">
        "This is a preview. The dashed days would change, and nothing is saved until you apply it."
      </p>
    } else {
      <p>
        "Ends the day at"
        for place in places key place {
          <span><i class="swatch" data-place={tint(place, places)}></i>{place}</span>
        }
      </p>
      <p>
        for level in Level.all { <span><LevelBadge level={level}/>{level.title}</span> }
        <span><i class="corner"></i>"Falls due"</span>
        <span><i class="strip"></i>"Held"</span>
        <span><b class="warning-mark" aria-hidden="true">"!"</b>"Clash: held, with a duty"</span>
      </p>
      <p>
        "Type codes, then drag"
        <i class="grip" role="img" aria-label="the handle"></i>
        "to repeat them"
      </p>
    }
  </div>
}
