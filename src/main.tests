// The tests that run the whole server are in src/scenes/, with a file for each subject.
import server/scenarios
import ./scenes/requests

// Runs the real server on a simulated network, disk and clock. The disk starts with these files.
pub fn with_server(files: [(Str, [u8])] = [], scene: fn()) {
  scenarios.run(main, settings: requests.settings, files: files, scene)
}
