//! The parts of a planner: a district's map, its invented weather, its upgrades and its report.

pub mod district;
pub mod report;
pub mod upgrades;
pub mod weather;
