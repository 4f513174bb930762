// Starts the real server on a simulated network, disk and clock. The tests that use it are in
// scenes/, with a file for each subject. They share the helpers in scenes/clients.tests and
// scenes/parties.tests.
import server/scenarios

pub fn with_server(scenario: fn()) { scenarios.run(main, scenario) }

// Starts it on a folder of data that an earlier release saved.
pub fn with_saved_data(saved: [(Str, [u8])], autostart: Bool = true, scenario: fn()) {
  paths = saved.map(((name, _)) => "data/{name}")
  contents = List.filled_by(paths.size, i => (paths[i][..], saved[i].1))
  scenarios.run(main, autostart, files: contents, scenario)
}
