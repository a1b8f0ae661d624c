// The main screen: the board with its tools, and under it the advice and the selected train.
import icons { Icon }
import ./advice/advisor
import ./advice/swap_with { SwapWith }
import ./advice/panel { AdvicePanel }
import ./board/board { Board }
import ./board/cursor
import ./board/faces { Lens, tint }
import ./board/legend { Legend }
import ./board/repeating
import ./detail/train_detail { TrainDetail }
import ./rules/plan { Code }
import ./rules/wear { Level }
import ./screens
import ./store
import ./words

var lens = Lens.since(:a)

pub view Roster() {
  if store.plan.trains.is_empty() {
    <FirstSteps/>
    return
  }

  <div class="roster">
    <section class="panel sheet" aria-label="Roster">
      <div class="tools">
        <DutyPalette/>
        <LensPicker/>
      </div>
      <Board lens={@lens}/>
      <Legend/>
    </section>
    <AdvicePanel/>
    <TrainDetail/>
  </div>
}

view FirstSteps() {
  <section class="panel screen empty">
    <Icon name={icons.train_front}/>
    <h2>"There are no trains yet"</h2>
    <p>
      "Add the duties that have to be run each day, and the trains that will run them. The month's grid then appears here."
    </p>
    <div class="row">
      <button on.click={screens.show(:duties)}>"Go to the duties"</button>
      <button class="primary" on.click={screens.show(:fleet)}>"Go to the fleet"</button>
    </div>
  </section>
}

// The buttons give the focus back to the board, so that typing can go on.
fn return_to_board() {
  advisor.end_preview()
  cursor.focus()
}

view DutyPalette() {
  places = store.plan.places()

  fn give(code: Code?) {
    cursor.fill(code)
    cursor.step_past_single_cell()
    return_to_board()
  }

  <div class="palette" role="group" aria-label="Give the selected days a duty">
    for code, duty in store.plan.duties {
      <button
        class="plain duty"
        data-place={tint(duty.to, places)}
        data-tip={words.duty(code, duty)}
        on.click={give(code)}
      >
        {code}
      </button>
    }
    <button class="plain duty spare" on.click={give(none)}>"Spare"</button>
    <button
      class="small ghost"
      on.click={
        repeating.repeat_to_end()
        return_to_board()
      }
    >
      <Icon name={icons.arrow_right_to_line}/>
      "Repeat to month's end"
    </button>
    <SwapWith/>
  </div>
}

view LensPicker() {
  <div class="segmented" role="group" aria-label="What each day shows">
    for level in Level.all {
      <button class="small" aria-pressed={@lens == :since(level)} on.click={@lens = :since(level)}>
        "km since {level.letter}"
      </button>
    }
    <button class="small" aria-pressed={@lens is :night} on.click={@lens = :night}>
      "Night stop"
    </button>
  </div>
}
