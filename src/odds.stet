// Converts between chances, odds and the logarithms of odds.

// Odds stay within about a trillion to one, so that no log is impossible and no state is a trap.
pub const max_log_odds = 28.0

pub fn odds_of(log_odds: F64) -> F64 { log_odds.clamp(-max_log_odds, max_log_odds).exp() }
pub fn chance_of(log_odds: F64) -> F64 { 1.0 / (1.0 + odds_of(-log_odds)) }
pub fn log_odds_of(chance: F64) -> F64 { (chance / (1.0 - chance)).ln() }
