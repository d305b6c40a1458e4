// These tests run the real main on a simulated machine.
import server/scenarios { CommandResult, run_command, write_file }

with scenarios

fn with_tool(scene: fn()) { scenarios.run(main, autostart: false, scene) }

const good_center = `
  {
    "families": [
      {"name": "atlas", "weight": 2, "models": [{"name": "ATL", "feed": "http://a.example"}]},
      {"name": "boreas", "weight": 1, "models": [{"name": "BOR", "feed": "http://b.example"}]}
    ],
    "rules": {"hours": [12, 24]}
  }
  `

// Returns what the tool says of a center's file that has one piece replaced.
fn complaint(piece: Str, replacement: Str) -> Text {
  write_file("center.json", good_center.replace(piece, replacement))
  run = run_command("center.json")
  expect run.exit_code == 2 and run.stdout == ""
  run.stderr
}

test "it lists the center's models" {
  with_tool(() => {
    write_file("center.json", good_center)
    expect run_command("center.json") == CommandResult { stdout: "ATL of atlas\nBOR of boreas\n" }
  })
}

test "a center's file can't make a model or a family count twice" {
  with_tool(() => {
    expect complaint("BOR", "atl") == "advisory: the model atl is listed twice\n"
    expect complaint("boreas", "atlas") == "advisory: the family atlas is listed twice\n"
  })
}

test "a mistake in the center's file is pointed out" {
  with_tool(() => {
    expect complaint("BOR", "B R").contains("must be letters, digits, - or _")
    expect complaint(`"weight": 1`, `"weight": 0`).contains(":4: weight must be 1 to 1000")
    expect complaint("http://b.example", "b").contains("the feed of BOR isn't an HTTP address")
    expect complaint("[12, 24]", each("[24, 12]", "[12, 12]", "[0]")).contains("in rising order")
    expect complaint("[12, 24]", "[]").contains("at least one hour")
    expect complaint("hours", "huors").contains("huors")
    expect complaint(`"hours"`, `"min_families": 1, "hours"`).contains("must be at least 2")
    expect complaint(`"hours"`, `"min_families": 3, "hours"`).contains("needs 3 families")
  })
}
