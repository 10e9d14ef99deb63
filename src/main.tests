// What the tests in command/ share. They run the real main on a simulated machine.
import server/scenarios { CommandResult }

const squeeze: [u8] = embed "../examples/squeeze.deal"

pub fn with_tool(scene: fn()) {
  scenarios.run(main, autostart: false, () => {
    scenarios.write_file("squeeze.deal", squeeze)
    scenarios.write_file("binary", [0xff, 0xfe])
    scene()
  })
}

pub fn refused(exit_code: u8, message: Str) -> CommandResult {
  CommandResult { exit_code, stderr: "tricks: {message}\n" }
}

pub const legend = """
  Each number is the tricks that the player's side can be sure of, in all, by playing
  one of the cards after it. Cards joined by = are equivalent.
  """

pub const points_legend = """
  Each number is the points that the player's side can be sure of, in all, by playing
  one of the cards after it. Cards joined by = are equivalent.
  """

pub const solo = """
  hand Ann: AS 2H
  hand Bo: KS 3H
  hand Cy: QS 4H
  hand Di: 2C 5H
  sides: Di / Ann Bo Cy
  trump: clubs

  """
