import ./samples

fn fits_with(log_likelihoods: [F64; 3]) -> List<Fit> {
  links = [samples.steady, samples.bursty, samples.stormy]
  List.filled_by(3, at => Fit { link: links[at], log_likelihood: log_likelihoods[at] })
}

// With 1,000 probes, a second state has to gain 10.36 in log-likelihood, and a third 17.27 more.
test "a better fit isn't enough, until it pays for its parameters" {
  expect best(fits_with([-100.0, -89.7, -89.0]), 1000) == 0
  expect best(fits_with([-100.0, -89.6, -89.0]), 1000) == 1
  expect best(fits_with([-100.0, -80.0, -62.8]), 1000) == 1
  expect best(fits_with([-100.0, -80.0, -62.7]), 1000) == 2
  expect best(fits_with([-100.0, -99.0, -72.0]), 1000) == 2
}

test "a tie goes to independent loss" { expect best(fits_with([-1.0, -1.0, -1.0]), 1) == 0 }

test "the choice has as many states as the link that made the log" {
  truth = each(samples.steady, samples.bursty, samples.stormy)
  probes = samples.played_probes(truth, 30_000, each(4, 5))
  fits = samples.fits_of(probes)
  expect fits[best(fits, probes.size)].link.states.size == truth.states.size
}
