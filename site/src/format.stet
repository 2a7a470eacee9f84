// How values are written on the page.
import locale
import /share/money { Usd }

pub fn dollars(amount: Usd) -> Text { locale.money(amount, "USD") }
