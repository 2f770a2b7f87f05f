// Runs the real main on a simulated machine, for the tests of any module.
import server/scenarios { run_command }
import ./main

pub fn with_tool(scene: fn()) { scenarios.run(main.main, autostart: false, scene) }

// What the week with this seed prints when these lines are typed.
pub fn printed(seed: Int, input: Str) -> Text {
  var shown = ""
  with_tool(() => {
    result = run_command("--seed {seed}", input: input)
    expect result.exit_code == 0 and result.stderr == ""
    shown = result.stdout
  })

  shown
}
