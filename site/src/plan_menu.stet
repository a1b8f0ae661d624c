// What can be done with the plan as a whole: carrying it on, starting afresh, and files.
import browser
import icons { Icon }
import json
import locale
import time { YearMonth }
import uploads
import widgets/dialog
import widgets/menus { Menu, MenuItem }
import widgets/toasts
import ./rules/next_month { next_month }
import ./rules/plan { Duties, Plan, first_year, last_year, max_wear }
import ./rules/sample { sample }
import ./rules/setup { clear_roster, read_place }
import ./setup/parts { FormDialog, Mistake }
import ./store
import ./words

const replaces =
  "This browser keeps one plan, so save this one to a file first if you'll need it again."

type Dialog = new_plan | open_file

var open_dialog: Dialog? = none

pub view PlanMenu() {
  <Menu class="ghost">
    view label() { "Plan" <Icon name={icons.chevron_down}/> }
    <MenuItem on.click={carry_on()}>"Carry on into next month…"</MenuItem>
    <MenuItem on.click={store.change(plan => clear_roster(edit plan))}>"Clear the roster"</MenuItem>
    <hr/>
    <MenuItem on.click={save_to_file()}>"Save to a file"</MenuItem>
    <MenuItem on.click={@open_dialog = :open_file}>"Open a file…"</MenuItem>
    <hr/>
    <MenuItem on.click={@open_dialog = :new_plan}>"Start an empty plan…"</MenuItem>
    <MenuItem on.click={load_example()}>"Load the example…"</MenuItem>
  </Menu>
}

pub view PlanDialogs() {
  if @open_dialog is some(:new_plan) { <NewPlanForm on.close={@open_dialog = none}/> }
  if @open_dialog is some(:open_file) { <OpenFile on.close={@open_dialog = none}/> }
}

action carry_on() {
  skip if running

  month = copy store.plan.month
  detail = "Each train keeps its counters, begins where it ends this month, and takes a row of duties that starts there. {replaces}"
  if not await dialog.confirm(
    "Carry on from {words.month(store.plan)}?",
    detail: detail,
    accept: "Carry on",
  ) {
    return
  }

  if store.plan.month != month {
    moved_to = words.month(store.plan)
    return toasts.show("Another tab has moved to {moved_to}, so nothing was carried on.")
  }

  too_far = "A plan can't go past {last_year}, or a train past {words.km(max_wear.km)} or {max_wear.days.with_commas()} days since its C."
  store.replace_plan(next_month(store.forecast) else return toasts.show(too_far))
}

action load_example() {
  skip if running

  if await dialog.confirm("Load the example?", detail: replaces, accept: "Load it") {
    store.replace_plan(sample(store.today.year_month()))
  }
}

fn save_to_file() {
  Files.download(File([json.encode(store.plan)], "fleet-plan-{store.plan.month}.json"))
}

view OpenFile(on.close) {
  var problem: Text? = none

  action open(files: List<File>) {
    skip if running

    text = await Files.read_text(files.first() else return)
    if json.try_decode<Plan>(text else "") is some(plan) {
      if store.replace_plan(plan) { await on.close() }
    } else {
      @problem = "That isn't a plan that this page saved, so nothing was changed."
    }
  }

  <dialog.Dialog aria-label="Open a file" on.close={on.close()}>
    <div class="stack">
      <h2>"Open a file"</h2>
      <p>{replaces}</p>
      <uploads.DropZone class="empty" on.files={open(value)}>
        "Drop a saved plan here, or"
        <uploads.FileButton accept=".json" multiple={false} on.files={open(value)}>
          "Choose a file"
        </uploads.FileButton>
      </uploads.DropZone>
      if @problem is some(text) { <p class="alert danger" role="alert">{text}</p> }
      <button class="end" on.click={on.close()}>"Cancel"</button>
    </div>
  </dialog.Dialog>
}

view NewPlanForm(on.close) {
  var month = Int(store.today.month)
  var year: Int? = Int(store.today.year)
  var depot = ""
  var problem: Text? = none

  fn save() {
    number = @year else 0
    if not (first_year <= number <= last_year) {
      fail Mistake { text: "The year has to be from {first_year} to {last_year}." }
    }

    place = read_place(@depot, []) else fail Mistake { text: "Say where the depot is." }
    empty = Plan {
      ..store.plan,
      month: YearMonth { year: number, month: @month },
      depot: place,
      duties: Duties(),
      trains: [],
    }

    if store.replace_plan(empty) { on.close() }
  }

  <FormDialog
    title="Start an empty plan"
    problem={@problem}
    on.close={on.close()}
    on.save={save() catch mistake { @problem = mistake.text }}
  >
    <p>{replaces}</p>
    <div class="pair">
      <label>
        "Month"
        <select value={edit @month}>
          for number in 1..=12 {
            <option value="{number}">{locale.month_name(number)}</option>
          }
        </select>
      </label>
      <label>"Year" <input inputmode="numeric" value={edit @year}/></label>
    </div>
    <label>"Where the depot is" <input value={edit @depot}/></label>
  </FormDialog>
}
