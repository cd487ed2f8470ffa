const gears = Conditions { steel: 0.2, boost: 1.1, diffuse: 0.8, diffusion: 2.5e-5 }

const lagging = Conditions { ..gears, transfer: 1.3e-4 }

fn after(boost: Size, diffuse: Size) -> Profile {
  Profile { conditions: gears, schedule: Schedule { boost, diffuse } }
}

// Callister's Materials Science and Engineering works this out by hand, to 7.1 hours.
test "a single stage matches a textbook's example" {
  conditions = Conditions { steel: 0.25, boost: 1.2, diffuse: 1.2, diffusion: 1.6e-5 }
  profile = Profile { conditions, schedule: Schedule { boost: 426, diffuse: 0 } }
  expect F64(profile.read(0.5).carbon).is_near(0.8, 0.002)
  expect profile.case_depth(0.8).is_near(0.5, 0.005)
}

test "the surface has the last stage's potential, and the core is untouched" {
  expect after(0, 0).read(0.0).carbon == 0.2
  expect after(300, 0).read(0.0).carbon == 1.1
  expect after(each(0, 300), 1).read(0.0).carbon == 0.8
  expect after(300, 60).read(50.0).carbon == 0.2
}

const cell_mm = 0.01

// Moves carbon between thin layers a second at a time, by Fick's law, and knows nothing of erfc.
fn simulated(profile: Profile) -> List<F64> {
  Profile { conditions, schedule } = profile
  rate = conditions.diffusion / (cell_mm * cell_mm)
  var cells = List.filled(400, F64(conditions.steel))
  for second in 0..schedule.total() * 60 {
    potential =
      F64(if second < schedule.boost * 60 { conditions.boost } else { conditions.diffuse })
    if conditions.transfer is none { cells[0] = potential }

    var above = cells[0]
    if conditions.transfer is some(transfer) {
      // The surface's layer is half as thick as the others.
      cells[0] += 2.0 * (transfer * (potential - above) / cell_mm + rate * (cells[1] - above))
    }

    for i in 1..cells.size - 1 {
      here = cells[i]
      cells[i] += rate * (above - 2.0 * here + cells[i + 1])
      above = here
    }
  }

  cells
}

test "the sum of curves matches a simulation of the steel" {
  conditions = each(gears, Conditions { ..gears, diffuse: 0.1 })
  (boost, diffuse) = each((120, 0), (0, 120), (100, 20), (30, 90))
  profile = Profile { conditions, schedule: Schedule { boost, diffuse } }
  for i, carbon in simulated(profile) {
    expect F64(profile.read(F64(i) * cell_mm).carbon).is_near(carbon, 0.001)
  }
}

test "the sum of lagging curves matches a simulation, whichever way carbon crosses the surface" {
  conditions = Conditions { ..gears, diffuse: each(0.8, 0.1), transfer: each(1e-5, 1.3e-4, 1e-3) }
  (boost, diffuse) = each((120, 0), (0, 120), (100, 20), (30, 90))
  profile = Profile { conditions, schedule: Schedule { boost, diffuse } }
  for i, carbon in simulated(profile) {
    expect F64(profile.read(F64(i) * cell_mm).carbon).is_near(carbon, 0.001)
  }
}

test "lag takes the gears' case from 0.84 mm to 0.68" {
  profile = Profile { conditions: lagging, schedule: Schedule { boost: 150, diffuse: 8 } }
  expect profile.case_depth(0.4).is_near(0.68, 0.005)
}

test "as the transfer coefficient grows, carbon goes from the steel's own to that with no lag" {
  prompt = after(each(1, 600, 1_000_000_000), 0)
  depth = each(0.0, 0.05, 0.8)
  carbons = List.filled_by(2098, i => {
    Profile { ..prompt, conditions: Conditions { ..gears, transfer: 1.0.ldexp(i - 1074) } }.read(
      depth
    ).carbon
  })

  expect carbons.is_sorted()
  expect carbons.first() == 0.2 and carbons.last() == prompt.read(depth).carbon
}

test "one minute of diffusing leaves the boost's carbon just under the surface" {
  peak = after(300, 1).peak()
  expect peak.carbon > 0.95 and 0.05 < peak.depth < 0.2
}

test "no depth is richer than the peak" {
  profile = after(each(0, 1, 45, 600), each(0, 1, 45, 600))
  peak = profile.peak()
  for step in 0..400 { expect profile.read(F64(step) * 0.002).carbon <= peak.carbon }
}

test "no depth under a lagging surface is richer than the peak" {
  profile = Profile {
    conditions: Conditions { ..gears, transfer: each(5e-324, 1e-5, 1.3e-4, 1e-3, 1.0, 1.7e308) },
    schedule: Schedule { boost: each(0, 1, 45, 600), diffuse: each(0, 1, 45, 600) },
  }

  peak = profile.peak()
  for step in 0..400 { expect profile.read(F64(step) * 0.002).carbon <= peak.carbon }
}

test "lag moves the peak toward the surface, and less so as the transfer coefficient grows" {
  prompt = after(224, 4)
  expect Profile { ..prompt, conditions: lagging }.peak().depth.is_near(0.036, 0.0005)

  var depth = 0.0
  for exponent in -1074..=1023 by 3 {
    conditions = Conditions { ..gears, transfer: 1.0.ldexp(exponent) }
    peak = Profile { ..prompt, conditions }.peak()
    expect peak.depth >= depth - 1e-12
    depth = peak.depth
  }

  expect depth == prompt.peak().depth
}

type Minutes = Int where 0 <= it <= 1800
type Microns = Int where 0 <= it <= 5000

fn carbon_after(conditions: Conditions, boost: Size, diffuse: Size, depth: F64) -> Carbon {
  Profile { conditions, schedule: Schedule { boost, diffuse } }.read(depth).carbon
}

// The proof that no shorter schedule works rests on this.
test "a longer boost adds carbon, and turning boost into diffuse takes it away" (
  conditions: Conditions,
  boost: Minutes,
  diffuse: Minutes,
  microns: Microns,
) {
  if conditions.boost <= conditions.steel { return }  // No schedule makes a case.

  transfer: Transfer? = each(none, 1e-5, 1.3e-4, 1e-2, conditions.transfer)
  shop = Conditions { ..conditions, diffusion: each(5e-6, 1e-4), transfer }
  depth = F64(microns) / 1000.0
  carbon = carbon_after(shop, boost + 1, diffuse, depth)
  expect carbon_after(shop, boost + 2, diffuse, depth) >= carbon
  expect carbon_after(shop, boost, diffuse + 1, depth) <= carbon
}

// The proof that a furnace that's too rich can't stop in time rests on this too.
test "a longer run with no boost adds carbon" (
  conditions: Conditions,
  diffuse: Minutes,
  microns: Microns,
) {
  if conditions.diffuse <= conditions.steel { return }  // Such a furnace isn't too rich.

  shop = Conditions {
    ..conditions,
    diffusion: each(5e-6, 1e-4),
    transfer: each(1e-5, 1.3e-4, 1e-2),
  }

  depth = F64(microns) / 1000.0
  expect carbon_after(shop, 0, diffuse + 1, depth) >= carbon_after(shop, 0, diffuse, depth)
}

test "the case ends where carbon falls below the level" {
  profile = after(each(1, 600), each(0, 1, 600))
  depth = profile.case_depth(0.4)
  for step in 0..=50 {
    expect profile.read(depth * (F64(step) / 50.0)).carbon >= 0.4
  }

  expect profile.read(depth + 1e-9).carbon < 0.4
}

test "there's no case if the surface is below the level" {
  expect after(0, 0).case_depth(0.4) == 0.0
  expect after(300, 0).case_depth(1.2) == 0.0
}

test "answers that are each possible are refused if they add up to too little carbon" {
  conditions = Conditions { ..gears, diffuse: 0.2 }
  profile = Profile { conditions, schedule: Schedule { boost: 1, diffuse: 600 } }

  // Both should be about 0.467.
  Libm.erfc.answer_next(0.45)
  Libm.erfc.answer_next(0.47)
  expect profile.read(0.976) fails CarbonOutOfBounds { carbon: 0.182, lowest: 0.2, .. }
}

test "any profile can be read" (profile: Profile, depth: F64, level: Carbon) {
  Conditions { steel, boost, .. } = profile.conditions
  if depth >= 0.0 { _ = profile.read(depth) }
  if steel < boost { _ = profile.peak() }
  if steel < level { _ = profile.case_depth(level) }
}
