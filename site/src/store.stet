// The plan, which is saved in the browser, and what follows from it.
import locale
import storage
import time
import ./rules/forecast as forecasting
import ./rules/sample { sample }

var today = locale.local_date(Clock.now()) else time.date(Clock.now())

live saved = storage.slot("plan", sample(@today.year_month()))

pub live plan = @saved.value
pub live forecast = forecasting.forecast(@plan)
