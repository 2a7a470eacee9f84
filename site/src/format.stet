// How values are written on the page.
import locale
import time
import /share/money { Usd }

pub fn dollars(amount: Usd) -> Text { locale.money(amount, "USD") }

pub fn is_past(day: time.Date, now: Moment) -> Bool {
  locale.local_date(now) is some(today) and day < today
}
