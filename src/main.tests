// These tests run the real main on a simulated machine.
import server/scenarios { CommandResult, run_command }

const empty = `{"studios": [], "trainees": [], "requests": []}`
const twice = `{"studios": ["Moon", "Moon"], "trainees": [], "requests": []}`

fn with_tool(scene: fn()) {
  scenarios.run(
    main,
    autostart: false,
    files: [("empty.json", empty), ("twice.json", twice)],
    scene,
  )
}

test "a term is read" with scenarios {
  with_tool(() => {
    expect run_command("empty.json") == CommandResult { stdout: "0 requests\n" }
  })
}

test "a missing or invalid term is refused" with scenarios {
  with_tool(() => {
    expect run_command("x")
      == CommandResult { exit_code: 2, stderr: "fair-turns: \"x\": no such file or folder\n" }
    expect run_command("twice.json")
      == CommandResult { exit_code: 2, stderr: "fair-turns: studio Moon is listed twice\n" }
  })
}
