// Layouts and expectations for the tests that run the whole command.
import server/scenarios { CommandResult, run_command }
import ../layout
import ../main { with_tool }
import ../path
import ../report

pub const periscope: Str = embed "../../examples/periscope.json"
pub const among_obstacles: Str = embed "../../examples/obstacles.json"
pub const cassegrain: Str = embed "../../examples/cassegrain.json"

pub const first_hit =
  "Mirror 1: hit at (150.000, 0.000, 0.000), 0.000 mm off center, incidence 45.000°"

pub fn refused(message: Str) -> CommandResult {
  CommandResult { exit_code: 2, stderr: "periscope: {message}\n" }
}

// Returns a layout whose beam enters along x, with this diameter. The rest is its other fields.
pub fn layout_json(diameter: Str?, rest: Str) -> Text {
  beam = `"position": [0, 0, 0], "direction": [1, 0, 0], "up": [0, 0, 1], "right": [0, -1, 0]`
  width = if diameter is some(millimeters) { ", \"diameter\": {millimeters}" } else { "" }
  "\{\"beam\": \{{beam}{width}}, {rest}}"
}

// Expects the report that the layout gives without the check, and then these lines.
pub fn expect_check(input: Str, exit_code: u8, lines: [Str]) {
  given = layout.parse(input)
  stdout = report.text(path.follow(given.beam, given.mirrors)) + "\n" + lines.join("\n") + "\n"
  with_tool(() => {
    expect run_command("", input: input) == CommandResult { exit_code, stdout }
  })
}

// Expects this verdict on a beam that meets one mirror, and this of its rim.
pub fn expect_rim(diameter: Str, only: Str, rim: Str, is_clear: Bool) {
  expect_check(layout_json(diameter, "\"mirrors\": [{only}]"), if is_clear { 0 } else { 4 }, [
    "Leg 1: nothing to clear",
    "Rim 1: {rim}",
    "Leg 2: nothing to clear",
    "Clearance:    {if is_clear { "clear" } else { "fails" }}",
  ])
}
