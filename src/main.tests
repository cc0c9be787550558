// The ways to run the real server on a simulated network, disk and clock. The tests that do so are
// in scenes/, which has a file for each subject.
import server/scenarios { run_command }
import ./old_build

pub const manager_settings: List<Text> = ["MANAGER_NAME=meg", "MANAGER_PASSWORD=meg password"]

pub fn with_server(scene: fn()) { scenarios.run(main, settings: manager_settings, scene) }

pub fn with_day(effort: Int, scene: fn()) {
  scenarios.run(main, settings: manager_settings + ["DAY_EFFORT={effort}"], scene)
}

fn either_build() -> u8 {
  house_count = Env.get("OLD_BUILD_FINISHES")?.to_int() else return main()
  old_build.save_finished_city(house_count) catch e { panic("{e}") }
  0
}

// An earlier build has saved this many finished houses. The scene has to start the server.
pub fn with_old_data(house_count: Size, scene: fn()) {
  scenarios.run(either_build, autostart: false, settings: manager_settings, () => {
    expect run_command("OLD_BUILD_FINISHES={house_count}").exit_code == 0
    scene()
  })
}
