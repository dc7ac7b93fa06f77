// What follows from the rules that every forecast keeps.
part of forecast

// No load overtakes another, however far behind it is.
pub proof fn nobody_overtakes(jobs: [Job], timings: [Timing], ahead: Int, behind: Int) {
  require follows_the_rules(jobs, timings) and 0 <= ahead < behind < timings.size

  claim timings[ahead].leaves < timings[behind].washed <= timings[behind].leaves

  if ahead < behind - 1 { nobody_overtakes(jobs, timings, ahead, behind - 1) }
}

// Every load that's in the washer loses the whole of a stall, whatever gap is in front of it.
pub proof fn a_stall_stops_the_whole_tunnel(
  jobs: [Job],
  timings: [Timing],
  stalled: Int,
  behind: Int,
) {
  require follows_the_rules(jobs, timings) and 0 <= stalled < behind < timings.size
  require jobs[behind].wash_from <= timings[stalled].washed

  claim timings[behind].washed - jobs[behind].wash_from
    >= jobs[behind].washer.wash_time() + timings[stalled].leaves - timings[stalled].washed
}

// The rules leave no choice, so the forecast is no later than it need be. Nor does a load's
// forecast depend on those behind it.
pub proof fn rules_decide_everything(
  jobs: [Job],
  other_jobs: [Job],
  a: [Timing],
  b: [Timing],
  count: Int,
) {
  require follows_the_rules(jobs, a) and follows_the_rules(other_jobs, b)
  require 0 <= count <= min(a.size, b.size) and jobs[..count] == other_jobs[..count]

  claim a[..count] == b[..count]

  if count > 0 {
    last = count - 1
    prove jobs[..last] == other_jobs[..last] and jobs[last] == other_jobs[last]
    rules_decide_everything(jobs, other_jobs, a, b, last)
    leaves_no_later(jobs, other_jobs, a, b, last)
    leaves_no_later(other_jobs, jobs, b, a, last)
    prove a[last] == b[last]
  }
}

// With the same loads ahead of it, a load in `a` could take the dryer that it takes in `b`.
proof fn leaves_no_later(jobs: [Job], other_jobs: [Job], a: [Timing], b: [Timing], i: Int) {
  require follows_the_rules(jobs, a) and follows_the_rules(other_jobs, b)
  require 0 <= i < min(a.size, b.size) and jobs[i] == other_jobs[i] and a[..i] == b[..i]

  claim a[i].washed == b[i].washed and a[i].leaves <= b[i].leaves
  claim if a[i].leaves == b[i].leaves { a[i].dryer <= b[i].dryer }

  prove every k in 0..i { a[k] == b[k] }
  prove a[i].washed == b[i].washed
  prove not is_busy_until(a, i, b[i].dryer, b[i].leaves + 1)
}
