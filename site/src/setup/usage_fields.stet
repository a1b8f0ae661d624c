// A distance and a number of days for each level, as a train's readings and the limits both have.
import ../level_badge { LevelBadge }
import ../rules/wear { Level, Usage, max_limit }
import ./parts { Mistake }

// What's been typed for one level. A field that's blank or isn't a number is none.
pub data Typed { km: Int?, days: Int? }

pub fn typed(usage: Usage) -> Typed { Typed { km: usage.km, days: usage.days } }

// Reads the three levels, each of which has to be at least `least`, and no less than the one
// before.
pub fn read_levels(levels: [Typed], least: Int) -> (Usage, Usage, Usage) {
  var usages = List<Usage>()
  for index, level in Level.all {
    usage = Usage {
      km: read_number(levels[index].km, least, max_limit.km, "{level.letter}'s distance"),
      days: read_number(levels[index].days, least, max_limit.days, "{level.letter}'s days"),
    }

    if index > 0 and not usages[index - 1].is_within(usage) {
      lighter = Level.all[index - 1].letter
      fail Mistake {
        text: "{level.letter} includes {lighter}, so neither of its figures can be less than {lighter}'s.",
      }
    }

    usages.push(usage)
  }

  (usages[0], usages[1], usages[2])
}

pub fn read_number(entered: Int?, least: Int, most: Int, name: Str) -> Int {
  if entered is some(value) and least <= value <= most { return value }
  fail Mistake { text: "For {name}, give a whole number from {least} to {most.with_commas()}." }
}

pub view UsageFields(legend: Str, edit levels: List<Typed>) {
  <fieldset>
    <legend>{legend}</legend>
    for index, level in Level.all key index {
      <div class="level">
        <span><LevelBadge level={level}/>{level.title}</span>
        <div class="input">
          <input aria-label="{level.letter} km" inputmode="numeric" value={edit @levels[index].km}/>
          <span>"km"</span>
        </div>
        <div class="input">
          <input
            aria-label="{level.letter} days"
            inputmode="numeric"
            value={edit @levels[index].days}
          />
          <span>"days"</span>
        </div>
      </div>
    }
  </fieldset>
}
