// The plan that the board draws. It's the real one, unless a change is being tried out.
import ../rules/forecast as forecasting
import ../store
import ./dragging

pub live plan = dragging.preview else store.plan
pub live forecast = dragging.preview.map(tried => forecasting.forecast(tried)) else store.forecast
