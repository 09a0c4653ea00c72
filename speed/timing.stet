// Times the checks in this folder, and prints their verdicts.

const usual_patience = 20s

pub fn seconds_for<E>(job: fn() fails E) -> F64 fails E {
  start = Clock.monotonic()
  job()
  (Clock.monotonic() - start).float_seconds()
}

// The machine may be busy, so a check is tried again until it passes or the patience runs out.
fn passes_within<E>(patience: Duration, check: fn() -> Bool fails E) -> Bool fails E {
  start = Clock.monotonic()
  while not check() {
    if Clock.monotonic() - start > patience { return false }
  }

  true
}

// Whether the job's best run gets through this many quotes a second. It returns how many it did.
pub fn reaches_rate<E>(name: Str, floor: F64, job: fn() -> Size fails E) -> Bool fails E {
  var best = 0.0
  is_fast = passes_within(usual_patience, () => {
    var count: Size = 0
    seconds = seconds_for(() => { count = job() })
    best = max(best, F64(count) / seconds)
    best >= floor
  })

  Console.print("{name}: {millions(best)} million quotes a second, and needs {millions(floor)}")
  is_fast
}

fn millions(rate: F64) -> Text { (rate / 1e6).to_fixed(1) }

// Whether the job's best run takes less than `limit` times as long as the base's best. Each of them
// returns its own seconds, so that it can leave out getting ready.
pub fn is_ratio_under<E>(
  name: Str,
  limit: F64,
  base: fn() -> F64 fails E,
  job: fn() -> F64 fails E,
  patience: Duration = usual_patience,
) -> Bool fails E {
  var best_base = F64.infinity(), best_job = F64.infinity()
  is_fast = passes_within(patience, () => {
    best_base = min(best_base, base())
    best_job = min(best_job, job())
    best_job < limit * best_base
  })

  Console.print("{name}: {(best_job / best_base).to_fixed(2)}, and has {limit.to_fixed(2)}")
  is_fast
}

test "a check is tried until it passes, and fails once the patience has run out" {
  (needed, passes, tries) = each((1, true, 1), (3, true, 3), (9, false, 4))
  var count = 0
  verdict = passes_within(10s, () => {
    _ = Timer.sleep(3s)
    count += 1
    count == needed
  })

  expect (verdict, count) == (passes, tries)
}
