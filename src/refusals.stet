// Refuses a comparison whose network, households or seasons don't fit together.

import ./plan { BadPlan, Network, Season }

// Why remedies can't be compared.
pub type BadComparison =
  | bad_network(BadPlan)
  | wrong_household_count(villages: Size, given: Size)
  // The number is the season's position in its list.
  | bad_season(season: Size, fault: BadPlan)

pub BadComparison is Shown {
  fn text(self) -> Text {
    match self {
      :bad_network(fault) => "{fault}"
      :wrong_household_count(villages, given) => "households are given for {given.with_noun("village", "villages")}, but the network has {villages}"
      :bad_season(season, fault) => "season {season}: {fault}"
    }
  }
}

// Checks everything before the first season is run, so that a refusal doesn't have to wait.
pub fn check(network: Network, seasons: [Season], households: [u32]) fails BadComparison {
  claim if fails BadComparison(fault) { fault.is_true_of(network, seasons, households) }
  claim if succeeds {
    every fault: BadComparison { not fault.is_true_of(network, seasons, households) }
  }

  mesh = network.mesh() catch fault { fail :bad_network(fault) }
  if households.size != network.villages.size {
    fail :wrong_household_count(network.villages.size, households.size)
  }

  for id, season in seasons {
    season.check_against(mesh, proof_only(network)) catch fault { fail :bad_season(id, fault) }
  }
}

// Says that the arguments really have this fault.
pub spec fn BadComparison.is_true_of(
  self,
  network: Network,
  seasons: [Season],
  households: [u32],
) -> Bool {
  match self {
    :bad_network(fault) => network.has_fault(fault)
    :wrong_household_count(villages, given) =>
      villages == network.villages.size and given == households.size and given != villages
    :bad_season(id, fault) => seasons.get(id) is some(season)
      and fault.is_true_of(network, season)
      and not network.has_fault(fault)
  }
}
