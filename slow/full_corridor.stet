// Fills a search with the default options, in the corridor that has 1,600 fixed facts. It takes
// about two minutes, if it's built with `stet build slow/full_corridor.stet`.

import novelty
import /test/memory { Corridor, Walker, check_memory }

fn main() {
  outcome = novelty.plan(Corridor {}, Walker {}, [0])
  if outcome is not :gave_up(:combination_limit, _) { panic("expected the limit") }
  check_memory("the full corridor", 2000)
}
