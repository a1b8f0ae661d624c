// The buttons for suggestions and problems. They're redrawn whenever the plan changes, which may be
// while one is held down: the press itself keeps a half-typed code. So a press has three steps:
// `hold` remembers what the button was for, `let_go` tells if an Apply has come to nothing, and
// `is_meant` decides whether the click that follows counts.
import widgets/toasts
import ../rules/plan { Plan }
import ../rules/problems { Problem }
import ../rules/remedies { Remedy }
import ../store

pub type Purpose = apply(Remedy) | preview(Remedy) | choose(Problem)

data Press { purpose: Purpose, plan: Plan }

// A suggestion's card is only true of the plan that it was drawn for.
fn Press.is_void(self) -> Bool { @purpose is :apply(_) and @plan != store.plan }

var press: Press? = none

// Its click is heard only if it has the purpose that it had when it was pressed. It has to be
// inside a `PressArea`.
pub view AdviceButton(purpose: Purpose, on.click, children: view(), ...button) {
  <button
    on.pointerdown={if event.button == 0 { hold_by_pointer(purpose) }}
    on.keydown={if event.key == " " and not event.repeat { hold(purpose) }}
    on.click={if is_meant(purpose, event) { on.click() }}
    ...
  >
    children()
  </button>
}

// A button that's removed while the space bar is held never hears it come up. The focus then falls
// back to the nearest element round it that has a tabindex, so the release is heard here.
pub view PressArea(children: view(), ...section) {
  <section tabindex="-1" on.keyup={if event.key == " " { let_go() }} ...>
    children()
  </section>
}

fn hold(purpose: Purpose) {
  let_go.stop()
  @press = Press { purpose, plan: store.plan }
}

// A tap takes the focus only once the finger has lifted, and its "mouseup" comes after that.
action hold_by_pointer(purpose: Purpose) {
  restart if running

  hold(purpose)
  await Window.wait_for(["mouseup", "pointercancel"])
  let_go()
}

// The click comes just after this, unless the button has moved or gone.
action let_go() {
  restart if running

  if @press?.is_void() == true {
    toasts.show("The plan changed meanwhile, so nothing was applied.")
  }

  _ = await Window.next_frame()
  @press = none
}

fn is_meant(purpose: Purpose, click: PointerEvent) -> Bool {
  held = @press.take()

  // A double click would otherwise apply whatever is suggested for the next problem too.
  if purpose is :apply(_) and click.click_count >= 2 { return false }

  // Enter, or a screen reader, clicks with no press before it.
  pressed = held else return true
  pressed.purpose == purpose and not pressed.is_void()
}
