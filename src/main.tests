// The tests of the whole tool are in scenes/, by subject, and what they share is in
// scenes/helpers/. They run the real main against fake feeds, on a simulated network and clock.
// Each begins on 2027-03-01 at 09:00 UTC, and most have their cutoff at 09:10.
import server/scenarios

// Runs a scene on a machine that has the tool, and this center's file as center.json.
pub fn with_tool(center_file: Str, scene: fn()) {
  scenarios.run(main, autostart: false, files: [("center.json", center_file)], scene)
}
