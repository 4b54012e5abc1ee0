// The kinds of number that a buyer supplies. The upper limits are far beyond any shop's needs. They
// keep the demand over a delivery near a billion units or less, where the tails are still accurate.

pub type DailyUnits = Int where 0 <= it <= 1_000_000
pub type LeadDays = Int where 0 <= it <= 999
pub type MinimumPacks = Int where 0 <= it <= 1_000_000
pub type PackSize = Int where 1 <= it <= 1_000_000
pub type Stock = Int where 0 <= it <= 1_000_000_000_000

// With four decimal places, a percentage's `units` are chances in a million.
pub type Percent = Decimal(4)

// The acceptable chance of running out. No level makes that chance zero.
pub type Risk = Percent where 0 < it < 100
