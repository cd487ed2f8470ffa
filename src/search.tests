import ./erfc { Libm }
import ./model { SmallJob, gears }

test "a batch of gears gets the schedule that trying them all finds" {
  expect shortest(gears) is some(schedule) and schedule == model.shortest(gears)
}

test "any small job gets the schedule that trying them all finds" (small: SmallJob) {
  expect shortest(small.job()) == model.shortest(small.job())
}

// Generated jobs often have no schedule, and each of these has one.
test "so do jobs that need both stages" {
  job = Job {
    ..gears,
    case_depth: each(0.1, 0.17, 0.23),
    surface: each(0.41, 0.7, 0.85),
    tolerance: each(0, 0.02, 0.05),
    min_potential: 0.3,
    max_potential: each(0.95, 1.4),
    max_time: 24h,
  }

  schedule = shortest(job) else panic("a day is enough")
  expect schedule.diffuse > 0
  expect schedule == model.shortest(Job { ..job, max_time: min(schedule.total(), 1440) * 1m })
}

test "there's no diffuse if the boost is within the tolerance" {
  expect shortest(Job { ..gears, max_potential: each(0.75, 0.8, 0.85) }) is some(schedule)
    and schedule.diffuse == 0
}

test "a schedule may take all of the time allowed, and no more" {
  schedule = shortest(gears) else panic("the gears have a schedule")
  expect shortest(Job { ..gears, max_time: schedule.total() * 1m }) == schedule
  expect shortest(Job { ..gears, max_time: schedule.total() * 1m - 1s }) is none
}

test "allowing a thousand years changes nothing, and takes few more tries" {
  expect shortest(Job { ..gears, max_time: 8_766_000h }) == shortest(gears)
  expect Libm.erfc.calls.size < 2000
}
