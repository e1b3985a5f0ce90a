// Helpers for making a run and reading its report.
import pacer { Nanoseconds, Report, Settings }
import ./audit { audit }

pub const ms = 1_000_000

pub fn audited_run(settings: Settings, costs: [Nanoseconds]) -> Report {
  report = pacer.run(settings, costs)
  audit(settings, costs, report)
  report
}

pub fn steady(frames: Size, cost: Nanoseconds) -> List<Nanoseconds> { List.filled(frames, cost) }

// The displayed sequence, such as "- 0 0+1@64 1", where - is blank and 64 is a mix's weight.
pub fn sequence(report: Report) -> Text {
  pictures = report.refreshes.map(refresh => match refresh.picture {
    :blank => "-"
    :single(source) => "{source.frame}"
    :mix(mix) => "{mix.older.frame}+{mix.newer.frame}@{mix.weight}"
  })

  pictures.join(" ")
}
