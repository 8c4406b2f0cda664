// The tests in scenes/ use these to run the real server on a simulated network, disk and clock.
import server/scenarios

pub fn with_server(scenario: fn()) { scenarios.run(main, scenario) }

// For a scene that starts the server itself.
pub fn with_server_stopped(scenario: fn()) { scenarios.run(main, autostart: false, scenario) }
