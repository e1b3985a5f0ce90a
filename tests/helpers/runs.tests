// Helpers for making a run and reading its report.
import pacer { Nanoseconds, Pacer, Picture, Report, Settings, Start }
import ./audit { appearances, audit, tick_time }
import ./plain { PlainPacer }

pub const ms = 1_000_000

pub fn audited_run(settings: Settings, costs: [Nanoseconds]) -> Report {
  report = pacer.run(settings, costs)
  audit(settings, costs, report)
  compare_with_plain(settings, costs, report)
  if settings.margin is not none { compare_with_no_margin(settings, costs, report) }
  report
}

// The report, a Pacer and the plain version all have to agree, at every refresh.
fn compare_with_plain(settings: Settings, costs: [Nanoseconds], report: Report) {
  var plain = PlainPacer.new(settings, costs), stepped = Pacer.new(settings)
  for i in 0..=report.refreshes.size {
    expected = plain.next_refresh(start => checked_cost(start, costs, report))
    expect report.refreshes.get(i) == expected
    expect stepped.next_refresh(start => checked_cost(start, costs, report)) == expected
    expect stepped.counts() == plain.counts() and stepped.time_lost() == plain.time_lost()
    expect (stepped.misses(), stepped.next_head_start()) == (plain.misses, plain.next_head_start())
  }

  expect report.counts == plain.counts() and report.time_lost == plain.time_lost()
  expect report.misses == plain.misses and report.next_head_start == plain.next_head_start()

  // The audit has worked the report's figures out for itself.
  expect stepped.figures() == report.figures
}

fn checked_cost(start: Start, costs: [Nanoseconds], report: Report) -> Nanoseconds? {
  expect start.frame == costs.size or start == report.starts[start.frame]
  costs.get(start.frame)
}

// A margin costs nothing until there's a miss, if the machine keeps up.
fn compare_with_no_margin(settings: Settings, costs: [Nanoseconds], report: Report) {
  period = tick_time(report.plan.frames, 1)
  if report.misses > 0 or costs.any(cost => cost > period) { return }

  usual = pacer.run(Settings { ..settings, margin: none }, costs).refreshes
  expect report.refreshes.size >= usual.size
  for i, refresh in report.refreshes {
    if usual.get(i) is some(expected) {
      expect refresh.at == expected.at and describe(refresh.picture) == describe(expected.picture)
    } else {
      expect describe(refresh.picture) == "{costs.size - 1}"
    }
  }
}

// The planned frame period, rounded down.
pub fn frame_period(settings: Settings) -> Int { tick_time(settings.plan().frames, 1) }

pub fn lead_of(settings: Settings) -> Int { settings.lead else frame_period(settings) }

pub fn steady(frames: Size, cost: Nanoseconds) -> List<Nanoseconds> { List.filled(frames, cost) }

// The same costs, except that one frame has this one.
pub fn with_hitch(
  take costs: List<Nanoseconds>,
  frame: Size,
  cost: Nanoseconds,
) -> List<Nanoseconds> {
  costs[frame] = cost
  costs
}

pub fn expect_shown_within(delay: Int, report: Report, from: Int) {
  appeared = appearances(report)
  for start in report.starts[from..] {
    expect appeared.get(start.frame) is some(at) and at - start.at <= delay
  }
}

// When each refresh was.
pub fn times_in_ms(report: Report) -> List<F64> {
  report.refreshes.map(refresh => F64(refresh.at) / F64(ms))
}

// The displayed sequence, such as "- 0 0+1@64 1", where - is blank and 64 is a mix's weight.
pub fn sequence(report: Report) -> Text {
  report.refreshes.map(refresh => describe(refresh.picture)).join(" ")
}

fn describe(picture: Picture) -> Text {
  match picture {
    :blank => "-"
    :single(source) => "{source.frame}"
    :mix(mix) => "{mix.older.frame}+{mix.newer.frame}@{mix.weight}"
  }
}
