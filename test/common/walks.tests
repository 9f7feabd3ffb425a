import novelty { Options, Outcome }
import ./rows { Row }

pub fn walk(fixed_facts: Size, goals: [Int], options: Options) -> Outcome<CoinWalk> {
  novelty.plan(CoinWalk { fixed_facts }, Collector {}, goals, options)
}

pub fn seek(goal: Int, options: Options) -> Outcome<KeyWalk> {
  novelty.plan(KeyWalk {}, Seeker {}, [goal], options)
}

// The coin walk's first two searches, when it has 100 fixed facts and no limit gets in the way.
pub const two_searches: List<Row> = [(1, 10, 2, 4, 4, 106, 106, 0), (2, 10, 2, 4, 4, 106, 5658, 0)]
