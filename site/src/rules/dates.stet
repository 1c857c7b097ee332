// A date is written as 1931_03_09, so that an earlier one is a smaller number.
pub type Date = Int

const months: List<Text> = [
  "Jan", "Feb", "Mar", "Apr", "May", "Jun", "Jul", "Aug", "Sep", "Oct", "Nov", "Dec",
]

pub fn year(date: Date) -> Int { date / 10_000 }

pub fn day_and_month(date: Date) -> Text { "{date % 100} {months[date / 100 % 100 - 1]}" }

expect (day_and_month(1953_01_31), year(1953_01_31)) == ("31 Jan", 1953)
expect (day_and_month(1931_12_09), year(1931_12_09)) == ("9 Dec", 1931)
