import ../../simulation { Simulation }
import ../../sky { Sky }

// A sky whose trails are counted from the simulation's present. A new one counts them from the
// first time that it's asked about, so a copy that a test looked at later would have other trails.
pub fn started_sky(simulation: Simulation, seed: Int, mean_gap: Duration) -> Sky {
  var sky = Sky.new(seed, mean_gap)
  _ = sky.trail_at(simulation.now)
  sky
}
