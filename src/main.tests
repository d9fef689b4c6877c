// These tests run the real main on a simulated machine.
import server/scenarios { CommandResult, run_command, write_file }
import ./samples

fn with_tool(scene: fn()) {
  scenarios.run(main, autostart: false, files: [("herring.json", samples.herring_text())], scene)
}

test "a treaty is read from its file" with scenarios {
  with_tool(() => {
    expect run_command("herring.json").stdout == "Northern Shelf herring: 7 proposals\n"
  })
}

test "each kind of mistake has its exit code" with scenarios {
  with_tool(() => {
    write_file("empty.json", `{}`)
    expect run_command("empty.json")
      == CommandResult { exit_code: 1, stderr: "fishstock: invalid treaty: \"terms\": is needed\n" }
    expect run_command("x")
      == CommandResult { exit_code: 2, stderr: "fishstock: \"x\": no such file or folder\n" }
    expect run_command("").exit_code == 2
    expect run_command("--help").stdout.contains("usage")
  })
}
