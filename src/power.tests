// A tower that uses 1 Wh a minute.
fn supply_at(initial_wh: u32) -> Supply {
  battery = Battery { capacity_wh: 100, cutoff_wh: 10, recovery_wh: 40, initial_wh }
  Supply(:solar(Solar { panel_watts: 120, load_watts: 60, battery }))
}

// Passes a minute, and returns the tower's state during it and its charge afterward.
fn Supply.pass(
  edit self,
  harvest_wh: u32,
  is_broken: Bool = false,
  is_switched_off: Bool = false,
) -> (TowerState, Int) {
  @step(to_joules(harvest_wh), is_broken, is_switched_off)
  (@state, @joules / 3600)
}

test "a tower runs down to its cutoff and no further" {
  var supply = supply_at(11)
  expect supply.pass(0) == (:powered, 10)
  expect supply.pass(0) == (:flat, 10)
}

test "a tower starts the season running, unless its charge is below its cutoff" {
  var at_cutoff = supply_at(10), below = supply_at(9)
  expect at_cutoff.pass(2) == (:powered, 11)
  expect below.pass(2) == (:flat, 11)
}

test "a flat tower waits for its recovery charge, however bright the sun" {
  var supply = supply_at(9)
  expect supply.pass(30) == (:flat, 39)
  expect supply.pass(1) == (:flat, 40)
  expect supply.pass(0) == (:powered, 39)
  expect supply.pass(0) == (:powered, 38)
}

test "a broken tower charges, and needs its recovery charge once it's repaired" {
  var supply = supply_at(30)
  expect supply.pass(5, is_broken: true) == (:broken, 35)
  expect supply.pass(5) == (:flat, 40)
  expect supply.pass(0) == (:powered, 39)
}

test "a full battery spills what the tower doesn't use" {
  var supply = supply_at(99)
  expect supply.pass(50) == (:powered, 100)
}

test "panels make their share of their rating" {
  expect supply_at(0).power.harvest(1.0) == 7200
  expect supply_at(0).power.harvest(0.25) == 1800
}

test "without a timer, a tower on the mains stops only while it's broken" {
  var supply = Supply(:mains)
  expect supply.pass(0, is_broken: true).0 == :broken
  expect supply.pass(0).0 == :powered
  expect supply.charge_wh() is none
}

test "a sleeping tower charges and draws nothing, and wakes below its recovery charge" {
  var supply = supply_at(20)
  expect supply.pass(0, is_switched_off: true) == (:asleep, 20)
  expect supply.pass(5, is_switched_off: true) == (:asleep, 25)
  expect supply.pass(0) == (:powered, 24)
}

test "a tower that can't pay when it wakes shuts down then" {
  var supply = supply_at(10)
  expect supply.pass(0, is_switched_off: true) == (:asleep, 10)
  expect supply.pass(0) == (:flat, 10)
  expect supply.pass(5) == (:flat, 15)
}

test "a tower that went flat, or started so, still waits for its recovery charge after sleeping" {
  var went_flat = supply_at(10)
  expect went_flat.pass(0) == (:flat, 10)
  var supply = each(copy went_flat, supply_at(9))
  expect supply.pass(29, is_switched_off: true).0 == :asleep
  expect supply.pass(0).0 == :flat
  expect supply.pass(2, is_switched_off: true).0 == :asleep
  expect supply.pass(0).0 == :powered
}

test "a tower that's repaired in its sleep needs its recovery charge to wake" {
  var supply = supply_at(30)
  expect supply.pass(0, is_broken: true, is_switched_off: true) == (:broken, 30)
  expect supply.pass(0, is_switched_off: true) == (:asleep, 30)
  expect supply.pass(10) == (:flat, 40)
  expect supply.pass(0) == (:powered, 39)
}

test "a tower on the mains sleeps too, and always wakes" {
  var supply = Supply(:mains)
  expect supply.pass(0, is_broken: true, is_switched_off: true).0 == :broken
  expect supply.pass(0, is_switched_off: true).0 == :asleep
  expect supply.pass(0).0 == :powered
}
