// The plan that the board draws. It's the real one, unless a change is being tried out.
import extra/data_table/cells { Cell }
import ../advice/advisor
import ../rules/forecast as forecasting
import ../store
import ./dragging

pub live plan = dragging.preview else advisor.preview?.forecast.plan else store.plan

pub live forecast = dragging.preview.map(tried => forecasting.forecast(tried))
  else advisor.preview?.forecast
  else store.forecast

// Whether the previewed suggestion gives this cell another duty or another booking.
pub fn is_changed(at: Cell) -> Bool {
  tried = advisor.preview?.forecast.plan.trains.get(at.line) else return false
  real = store.plan.trains[at.line]
  tried.codes.get(at.column) != real.codes.get(at.column)
    or tried.bookings.get(at.column) != real.bookings.get(at.column)
}
