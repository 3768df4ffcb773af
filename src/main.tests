// The tests in tests/ run the real main through this, on a simulated machine.
import server/scenarios

pub fn on_machine(scene: fn()) { scenarios.run(main, autostart: false, () => scene()) }
