// "Apply the best for each": follows the best suggestion for one trouble after another.
import ./advice { suggestions }
import ./forecast { Forecast }
import ./harm { harmless_in_turn, is_harmless }
import ./troubles { Trouble, troubles }

// A trouble that has no suggestion is `put_off` until the rest have been tried, and is `hopeless`
// until the plan next changes.
pub type Settling {
  pub readonly start: Forecast,
  pub readonly outlook: Forecast,
  pub readonly changes: Int = 0,
  put_off: List<Trouble> = [],
  hopeless: List<Trouble> = [],
}
  // However many suggestions are taken, together they do no harm.
  claim is_harmless(@start, @outlook)
  claim @changes >= 0 and if @changes == 0 { @outlook == @start }
  claim every it in @hopeless { suggestions(it, @outlook).is_empty() }

pub fn Settling.new(start: Forecast) -> Settling {
  claim identical(result.start, start) and result.changes == 0

  Settling { start, outlook: start }
}

// Works on one trouble, so that the page can draw in between. Returns false when none is left.
pub fn Settling.step(edit self) -> Bool {
  claim identical(@start, old @start)

  // It goes on until no trouble that's left has a suggestion.
  claim result or every it in troubles(@outlook) { suggestions(it, @outlook).is_empty() }
  claim result == any it in troubles(old @outlook) { not (old @hopeless).has(it) }

  open = troubles(@outlook).filter(it => not @hopeless.has(it))
  trouble = open.first_where(it => not @put_off.has(it)) else open.first() else return false
  if suggestions(trouble, @outlook).first() is some(best) {
    proof harmless_in_turn(@start, @outlook, best.forecast)
    @outlook = best.forecast
    @changes += 1
    @hopeless.clear()
  } else {
    @put_off.push(trouble)
    @hopeless.push(trouble)
  }

  true
}
