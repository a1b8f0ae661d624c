// How to use the page.
import widgets/dialog
import widgets/shortcuts { Command }

// The board hears these itself. They're commands only so that the sheet can list them.
const keys = [
  Command { id: 1, label: "Change the code, or keep it and move right", keys: "enter" },
  Command { id: 2, label: "Make the selected days spare", keys: "delete" },
  Command { id: 3, label: "Repeat the selection to the month's end", keys: "mod+enter" },
  Command { id: 4, label: "Copy", keys: "mod+c" },
  Command { id: 5, label: "Paste, from here or from a spreadsheet", keys: "mod+v" },
  Command { id: 6, label: "Undo", keys: "mod+z" },
  Command { id: 7, label: "Redo", keys: "mod+shift+z" },
]

pub view Help(on.close) {
  <dialog.Dialog aria-label="How it works" on.close={on.close()}>
    <div class="stack">
      <h2 tabindex="-1" autofocus>"How it works"</h2>
      <ol>
        <li>
          <b>"Type a pattern. "</b>
          "Click a day, and type duty codes with a space after each. A dash is a spare day."
        </li>
        <li>
          <b>"Drag it out. "</b>
          "Select the pattern, and drag the square at its corner across the month. Drag down as well, and each train runs it one day further on than the train above."
        </li>
        <li>
          <b>"Read the nights. "</b>
          "A letter between two days is an inspection that night. It's round if the page placed it, and square if it's booked by hand. The bar under a duty fills as the limit nears, and a hatched duty would cross it."
        </li>
        <li>
          <b>"Release the train. "</b>
          "An inspection with days out of service holds its train, and a band in its level's color runs across those days. A duty on one of them is a clash, marked with a red “!”. Leave the train spare at the depot just before it falls due, and the inspection moves back into those days."
        </li>
        <li>
          <b>"Make room. "</b>
          "A red bar is a night with more trains than the depot has roads. Click it to compare swaps with inspecting early, and the distance that each wastes."
        </li>
        <li>
          <b>"Try your own swap. "</b>
          "Select some days of one train, and choose another under “Swap with”. A card under Suggestions shows what trading their duties on those days would change, and nothing is saved until you apply it. If the swap would put a duty out of place, pass a limit, miss a booking or add clashes, the panel says so instead."
        </li>
      </ol>
      <shortcuts.Sheet commands={keys}/>
      <button class="primary" on.click={on.close()}>"Close"</button>
    </div>
  </dialog.Dialog>
}
