// The tests of the whole program are beside the modules that they're about: options, report,
// case_list, judging and coverage.
import server/scenarios

// Runs a scene in which `run_command` starts the real main, on a simulated machine.
pub fn with_tool(scene: fn()) { scenarios.run(main, autostart: false, scene) }
