// How figures are written on every screen.
import locale

pub fn dollars(amount: Int) -> Text { locale.money(amount, "USD", decimals: 0) }

pub fn dollars_or_dash(amount: Int?) -> Text { amount.map(it => dollars(it)) else "—" }

// Follows the last sentence of a question that would leave this much to refund.
pub fn refund_warning(amount: Int) -> Text {
  if amount > 0 { " {dollars(amount)} will then be to refund." } else { "" }
}
