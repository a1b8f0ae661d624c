// The parts that the screens for duties, trains and limits share.
import icons { Icon }
import text_search
import widgets/combobox { Combobox }
import widgets/dialog { AlertDialog }
import ../rules/setup { Refusal }
import ../store

// What's wrong with a form, in words for the person who's filling it in.
pub data Mistake { text: Text }

// A stray click outside doesn't close it, since that would lose what has been typed.
pub view FormDialog(title: Str, problem: Text?, children: view(), on.save, on.close) {
  <AlertDialog aria-label={title} role="dialog" on.close={on.close()}>
    <form on.submit={on.save()}>
      <h2>{title}</h2>
      children()
      if problem is some(text) { <p class="alert danger" role="alert">{text}</p> }
      <footer>
        <button type="button" on.click={on.close()}>"Cancel"</button>
        <button class="primary">"Save"</button>
      </footer>
    </form>
  </AlertDialog>
}

// Offers the plan's places, and takes a new one too.
pub view PlaceField(label: Str, edit text: Text) {
  live known: List<Text> = store.plan.places().map(place => "{place}")
  live options = if @known.has(@text) {
    @known
  } else {
    @known.filter(place => text_search.contains(place, @text))
  }

  <label>
    {label}
    <Combobox
      aria-label={label}
      text={@text}
      options={@options}
      on.input={@text = value}
      on.pick={@text = value}
    >
      view row(place) { {place} }
    </Combobox>
  </label>
}

pub fn explain(refusal: Refusal) -> Text {
  match refusal {
    :code_taken => "Another duty has that code."
    :name_taken => "Another train has that name."
    :outdated => "This has been changed or removed in another tab."
  }
}

// The second click of a double click would remove the row that has moved up, so it's ignored.
pub view RowButtons(name: Str, on.edit, on.remove) {
  <div class="row-buttons">
    <button class="ghost icon small" aria-label="Edit {name}" on.click={on.edit()}>
      <Icon name={icons.pencil}/>
    </button>
    <button
      class="ghost icon small"
      aria-label="Remove {name}"
      on.click={if event.click_count < 2 { on.remove() }}
    >
      <Icon name={icons.trash}/>
    </button>
  </div>
}
