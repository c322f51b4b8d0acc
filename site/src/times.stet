// The book keeps Cairo's time, wherever it's read.
import locale

const cairo = "Africa/Cairo"

pub fn day_and_time(at: Moment) -> Text { locale.date_time(at, zone: cairo) }
