const fade = Cause.rain_fade(0)
const flat = Cause.flat_battery(0)

fn report_of(entries: [Entry]) -> VillageReport {
  var ledger = Ledger()
  for entry in entries { ledger.record(entry) }
  ledger.report()
}

test "an outage ends when service returns or its cause changes" {
  report = report_of([:good, :lost(fade), :lost(flat), :lost(flat), :slow, :lost(flat)])
  expect report == VillageReport {
    lost_minutes: 4,
    losses: [Loss { cause: flat, minutes: 3 }, Loss { cause: fade, minutes: 1 }],
    outages: [
      Outage { start: 1, end: 2, cause: fade },
      Outage { start: 2, end: 4, cause: flat },
      Outage { start: 5, end: 6, cause: flat },
    ],
    slow_minutes: 1,
  }
}

test "hours aren't rounded" { expect report_of([Entry.lost(fade); 90]).lost_hours() == 1.5 }

test "slow minutes aren't hours without service" {
  expect report_of([Entry.slow; 60]).lost_hours() == 0.0
}

type Kind = Int where 0 <= it < 4

test "the outages and the losses both tell what was entered" (kinds: List<Kind>) {
  entries = kinds.map(kind => [Entry.good, :slow, :lost(fade), :lost(flat)][kind])
  report = report_of(entries)
  for minute, entry in entries {
    causes = report.outages
      .filter(outage => outage.start <= minute < outage.end)
      .map(outage => outage.cause)
    if entry is :lost(cause) { expect causes == [cause] } else { expect causes.is_empty() }
  }

  for loss in report.losses {
    expect loss.minutes == entries.count(entry => entry == :lost(loss.cause))
  }

  expect report.slow_minutes == entries.count(entry => entry is :slow)
}
