// The buttons for suggestions and problems. They're redrawn whenever the plan changes, which may be
// while one is held down: the press itself keeps a half-typed code. So each remembers what it was.
import widgets/toasts
import ../rules/plan { Plan }
import ../rules/problems { Problem }
import ../rules/remedies { Remedy }
import ../store

pub type Purpose = apply(Remedy) | preview(Remedy) | choose(Problem)

data Press { purpose: Purpose, plan: Plan }

// A suggestion's card is only true of the plan that it was drawn for.
fn Press.is_void(self) -> Bool { @purpose is :apply(_) and @plan != store.plan }

var press: Press? = none

// Its click is heard only if it has the purpose that it had when it was pressed.
pub view AdviceButton(purpose: Purpose, on.click: PointerEvent, children: view(), ...button) {
  <button
    on.pointerdown={if event.button == 0 { hold_by_pointer(purpose) }}
    on.keydown={if event.key == " " and not event.repeat { hold(purpose) }}
    on.click={if is_meant(purpose) { on.click(event) }}
    ...
  >
    children()
  </button>
}

fn hold(purpose: Purpose) {
  let_go.stop()
  @press = Press { purpose, plan: store.plan }
}

// A tap takes the focus only once the finger has lifted, and its "mouseup" comes after that.
action hold_by_pointer(purpose: Purpose) {
  restart if running

  hold(purpose)
  await Window.wait_for(["mouseup", "pointercancel"])
  let_go()
}

// The click comes just after this, unless the button has moved or gone.
pub action let_go() {
  restart if running

  if @press?.is_void() == true {
    toasts.show("The plan changed meanwhile, so nothing was applied.")
  }

  _ = await Window.next_frame()
  @press = none
}

// Enter, or a screen reader, clicks with no press before it.
fn is_meant(purpose: Purpose) -> Bool {
  pressed = @press.take() else return true
  pressed.purpose == purpose and not pressed.is_void()
}
