// How figures are written on every screen.
import locale

pub fn dollars(amount: Int) -> Text { locale.money(amount, "USD", decimals: 0) }

pub fn dollars_or_dash(amount: Int?) -> Text { amount.map(it => dollars(it)) else "—" }
