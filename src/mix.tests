import ./samples { script_of }

const polling = `thread a * 2 {; yield; }`

// Returns the kinds of the first 64,000 trials, which is 16,000 laps at 3 reversals.
fn kinds_of(code: Str, max_reversals: u8 = 3, has_cut_off: Bool = false) -> List<Kind> {
  settings = Settings { trials: 64_000, max_reversals, max_steps: default_max_steps, seed: 1 }
  earlier = Experience { longest: 100, longest_within_default: 100, has_cut_off }
  mix = Mix.new(script_of(code), settings, earlier)
  var plan = Plan.new(), kinds = List<Kind>()
  for trial in 0..settings.trials { kinds.push(mix.draw(trial, edit plan)) }
  kinds
}

test "probes take 3 in 4 of the turns at 0 reversals, and 1 in 16 of the others" {
  laps = kinds_of(polling).chunks(4).map(lap => lap.map(kind => kind.is_probe))
  expect List.filled_by(4, turn => laps.count(lap => lap[turn])) == [12_000, 1000, 1000, 1000]
  expect not kinds_of(polling, max_reversals: 0).any(kind => kind.is_probe)
}

test "half of the trials are eager, if the script has a yield" {
  expect 31_500 < kinds_of(polling).count(kind => kind.is_eager) < 32_500
  expect not kinds_of(`thread a {; assert 1; }`).any(kind => kind.is_eager)
}

test "a quarter of the eager trials are stretched, or half of all trials after a cut-off" {
  stretched = kinds_of(polling).filter(kind => kind.is_stretched)
  expect 7700 < stretched.size < 8300 and stretched.all(kind => kind.is_eager)
  expect 31_500 < kinds_of(polling, has_cut_off: true).count(kind => kind.is_stretched) < 32_500
}
