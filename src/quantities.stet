// The kinds of number that a buyer supplies. The upper limits are far beyond any shop's needs. They
// keep the demand over a delivery near a billion units or less, where the tails are still accurate.

pub type DailyUnits = Int where 0 <= it <= 1_000_000
