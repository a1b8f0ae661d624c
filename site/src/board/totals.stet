// The board's last two rows.
import widgets/toasts
import ../rules/plan { Plan }
import ../rules/problems { Gaps, gaps }
import ../advice/advisor
import ../advice/problem_list
import ../words

// Each bar stands between two days, as its night does.
pub view DepotRow(plan: Plan, load: [Int]) {
  tallest = max(plan.roads + 1, load.max() else 0)

  <tr class="depot">
    <th scope="row" class="name">"Depot"<small>{plan.roads.with_noun("road", "roads")}</small></th>
    <td aria-hidden="true"></td>
    for night, count in load key night {
      <td aria-label="Night before {words.day(plan, night)}: {count.with_noun("inspection", "inspections")}">
        <i class="capacity" style.bottom="{plan.roads * 100 / tallest}%"></i>
        if count > plan.roads {
          <button
            class="plain bar over"
            style.height="{count * 100 / tallest}%"
            tabindex="-1"
            aria-label="Relieve the night before {words.day(plan, night)}"
            on.click={relieve(night)}
          >
            "{count}"
          </button>
        } else if count > 0 {
          <span class="bar" style.height="{count * 100 / tallest}%">"{count}"</span>
        }
      </td>
    }
    <td></td>
  </tr>
}

fn relieve(night: Size) {
  if not advisor.problems.has(:overfull(night)) {
    return toasts.show("That night is overfull only in the preview.")
  }

  problem_list.show(:overfull(night))
  Window.scroll_into_view("advice")
}

pub view CoverRow(plan: Plan) {
  <tr class="cover">
    <th scope="row" class="name">"Cover"</th>
    <td aria-hidden="true"></td>
    for day in 0..plan.days() {
      missing = gaps(plan, day)
      text = words.cover(missing, day, plan)
      <td class="mark" class.short={missing.count() > 0} aria-label={text} data-tip={text}>
        {mark(missing)}
      </td>
    }
    <td></td>
  </tr>
}

fn mark(missing: Gaps) -> Text {
  if missing.count() == 0 { return "✓" }
  short = if missing.uncovered.is_empty() { "" } else { "−{missing.uncovered.size}" }
  extra = if missing.doubled.is_empty() { "" } else { "+{missing.doubled.size}" }
  short + extra
}
