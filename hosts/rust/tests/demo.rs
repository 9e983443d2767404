//! Runs the demo, as the README says to.

use std::process::Command;

#[test]
fn the_demo_prints_its_losses_remedies_and_upgrades() {
    let output = Command::new(env!("CARGO_BIN_EXE_planner")).output().unwrap();
    assert!(output.status.success(), "{output:?}");

    let (printed, expected) = (String::from_utf8(output.stdout).unwrap(), include_str!("demo.txt"));
    for (line, expected_line) in printed.lines().zip(expected.lines()) {
        assert_eq!(line, expected_line);
    }
    assert_eq!(printed, expected);
}
