// Drifts storms across a chain of solar-powered radio relays, and reports each village's time
// without service, traced to the tower or link responsible, and what improving one relay would
// win back.

import ./src/comparison { Comparison, Record }
import ./src/history { History }
import ./src/plan { BadPlan, Network, Season }
import ./src/refusals { BadComparison, check }
import ./src/simulation { Report, Simulation }
import ./src/tally { Tally }

// Takes a network through a season, a minute at a time. Nothing is random, so to value an upgrade,
// change the network and run the same season again. Compare village by village, since more panels
// or battery can cost one hours, if relays that went flat together then do so in turn.
export fn simulate_season(network: Network, season: Season) -> Report fails BadPlan {
  // The report tells what happened in every minute of this season, by the rules in history.stet.
  claim if succeeds {
    any history: History {
      history.is_of(network, season)
        and history.minutes.size == season.minutes
        and history.is_told_by(result, network)
    }
  }

  // A plan is refused exactly when it has a fault, and the refusal names one.
  claim if fails BadPlan(fault) { fault.is_true_of(network, season) }
  claim if succeeds {
    every fault: BadPlan { not fault.is_true_of(network, season) }
  }

  // **Counted once.**
  claim if succeeds {
    result.villages.size == network.villages.size
      and (every village in result.villages { village.counts_once(season.minutes) })
  }

  // No shape of network can keep the search for chains going forever.
  claim terminates

  var simulation = Simulation(network, season)
  while simulation.minute < season.minutes { _ = simulation.step() }
  simulation.report()
}

// Takes a network through each season afresh, and says which of the lost minutes each remedy at
// each tower would win back. `households` has a number for each village.
export fn compare_remedies(network: Network, seasons: [Season], households: [u32]) -> Comparison
    fails BadComparison {
  // The figures count the minutes of each season's history, by the rules in remedies_rules.stet.
  claim if succeeds {
    any record: Record {
      record.is_of(network, seasons) and record.is_told_by(result, network)
    }
  }

  claim if succeeds { result.is_ranked_by(households) }

  // A call is refused exactly when it has a fault, and the refusal names one.
  claim if fails BadComparison(fault) { fault.is_true_of(network, seasons, households) }
  claim if succeeds {
    every fault: BadComparison { not fault.is_true_of(network, seasons, households) }
  }

  claim terminates

  check(network, seasons, households)
  prove every id, village in network.villages { village.tower < network.towers.size } by {
    prove not BadComparison.bad_network(:village_at_unknown_tower(id))
      .is_true_of(network, seasons, households)
  }

  var tally = Tally(network)
  for done, season in seasons {
    invariant tally.tells_record(network) and tally.record.is_of(network, seasons[..done])

    tally.add_season(network, season)
  }

  tally.report(households, proof_only(network))
}
