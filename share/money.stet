// Every amount is in whole US dollars.

pub const max_amount = 100_000_000

pub type ScrapValue = Int where 0 <= it <= max_amount, "Enter whole dollars, from 0 to 100,000,000."

pub type Amount = Int where 1 <= it <= max_amount, "Enter whole dollars, from 1 to 100,000,000."

pub fn dollars(amount: Int) -> Text { "${amount.with_commas()}" }

expect dollars(0) == "$0"
expect dollars(1_234_500) == "$1,234,500"
