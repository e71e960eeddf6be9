// Queues for trying a fleet's scorers, and their times by the slow simulation.
import random
import ./fleet { Rank, Ranks }
import ./round { NarrowRound }
import ./slow_cabin { simulate_boarding }

// Gives each lane another order of these passengers. The even lanes start from the best order and
// the odd ones from the worst, and each lane has more of its line shuffled than the one before.
pub fn varied_queues(ranks: [Rank], seed: u64) -> List<Ranks> {
  var queues = List.filled(ranks.size, [Rank(0); fleet.size]), rng = random.new(seed)
  for lane in 0..fleet.size {
    var queue = ranks.sorted()
    if lane % 2 == 0 { queue.reverse() }
    rng.shuffle(edit queue[..min(ranks.size * (lane / 2) / 24, ranks.size)])
    for place, rank in queue { queues[place][lane] = rank }
  }

  queues
}

pub fn simulated_turns(queues: [Ranks]) -> NarrowRound {
  var turns = [u16(0); fleet.size]
  for lane in 0..fleet.size {
    turns[lane] = u16(simulate_boarding(queues.map(ranks => Size(ranks[lane]))))
  }

  turns
}
