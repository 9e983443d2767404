// Why one more minute keeps the history true, and the ledgers true to it.

part of simulation

spec fn is_right_entry(entry: Entry, village: Village, mesh: Mesh, now: Conditions) -> Bool {
  (entry is :lost(_)) == (not mesh.has_chain(now, village.tower))
    and (entry is :slow) == is_slow(village, mesh, now)
    and (entry is not :lost(cause)
      or (now.shows(cause) and mesh.is_responsible(now, village.tower, cause)))
}

spec fn has_entered(
  ledger: Ledger,
  before: Ledger,
  village: Village,
  mesh: Mesh,
  now: Conditions,
) -> Bool {
  any entry: Entry {
    is_right_entry(entry, village, mesh, now) and ledger.follows(before, entry)
  }
}

proof fn ledger_keeps_up(
  ledger: Ledger,
  before: Ledger,
  village: Village,
  mesh: Mesh,
  minutes: [Minute],
  latest: Minute,
) {
  require before.minutes == minutes.size, tells_village(before.so_far, village, mesh, minutes)
  require has_entered(ledger, before, village, mesh, latest.conditions)
  claim tells_village(ledger.so_far, village, mesh, minutes + [latest])
}

proof fn history_grows(history: History, latest: Minute, network: Network, season: Season) {
  require history.is_of(network, season), history.minutes.size < season.minutes
  require latest.follows(
    history.state_at(history.minutes.size),
    network,
    season,
    u32(history.minutes.size),
  )
  claim History { ..history, minutes: history.minutes + [latest] }.is_of(network, season)
}
