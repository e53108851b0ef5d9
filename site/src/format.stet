// How times, money and audiences are written.
import ./rules/ingredients { Ingredient }

// A time on a stopwatch.
pub fn clock(seconds: Int) -> Text {
  rest = (seconds % 60).zero_pad(2)
  if seconds < 3600 { return "{seconds / 60}:{rest}" }
  "{seconds / 3600}:{(seconds / 60 % 60).zero_pad(2)}:{rest}"
}

// A length of time in words, rounded up to the minute.
pub fn span(seconds: Int) -> Text {
  minutes = seconds.ceil_div(60)
  if minutes < 60 { return "{minutes} min" }
  if minutes % 60 == 0 { "{minutes / 60} h" } else { "{minutes / 60} h {minutes % 60} min" }
}

pub fn pounds(pence: Int) -> Text {
  sign = if pence < 0 { "−" } else { "" }
  "{sign}£{(pence.abs() / 100).with_commas()}.{(pence.abs() % 100).zero_pad(2)}"
}

// An audience, rounded down so that it never seems to reach a target that it missed.
pub fn viewers(count: Int) -> Text { (count / 1000 * 1000).with_commas() }

pub fn amount(quantity: Int, ingredient: Ingredient) -> Text {
  match ingredient.unit {
    :grams => "{quantity.with_commas()} g"
    :milliliters => "{quantity.with_commas()} ml"
    :pieces => "{quantity}"
  }
}

expect clock(5) == "0:05" and clock(720) == "12:00" and clock(21_640) == "6:00:40"
expect span(1) == "1 min" and span(3600) == "1 h" and span(9000) == "2 h 30 min"
expect pounds(5) == "£0.05" and pounds(-123_450) == "−£1,234.50"
expect viewers(124_999) == "124,000"
expect amount(1500, :beef) == "1,500 g" and amount(3, :eggs) == "3"
