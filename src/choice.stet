// Chooses among the fits by the Bayesian information criterion (BIC).
import ./fit { Fit }

// Each state has a loss rate, and a chance of moving to each of the others.
pub fn parameters(fit: Fit) -> Int { fit.link.states.size * fit.link.states.size }

// Lower is better. `probes` is how many were logged, so time off adds nothing to the penalty.
pub fn score(fit: Fit, probes: Size) -> F64 {
  F64(parameters(fit)) * F64(probes).ln() - 2.0 * fit.log_likelihood
}

// The same from the textbook, so that the claims don't depend on `score`.
pub spec fn bic(fit: Fit, probes: Size) -> F64 {
  states = fit.link.states.size
  F64(states + states * (states - 1)) * F64(probes).ln() - 2.0 * fit.log_likelihood
}

// Returns the position of the best fit. The first is independent loss, and the rest grow in size.
pub fn best(fits: [Fit], probes: Size) -> Int {
  require fits.size > 0, fits.all(fit => not score(fit, probes).is_nan())
  claim 0 <= result < fits.size

  // A model has to beat every simpler one outright, so a tie goes to independent loss.
  claim every simpler in 0..result { bic(fits[result], probes) < bic(fits[simpler], probes) }

  // No model beats the one that's chosen.
  claim every other in fits { not (bic(other, probes) < bic(fits[result], probes)) }

  var chosen = 0
  for at in 1..fits.size {
    if score(fits[at], probes) < score(fits[chosen], probes) { chosen = at }
  }

  chosen
}
