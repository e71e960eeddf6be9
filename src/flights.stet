// What each flight of a contest comes to, for claims to refer to. Both the plain path and the fleet
// are proved to give these times.
import ./aisle { rows_of, turns_to_board }
import ./cabin { Passenger, Row }
import ./gate { Gate, after_spans }
import ./shuffles { stream_for }

// All that decides a contest, apart from its seed.
pub spec data Setup { row_of: List<Row>, policy_gate: Gate, open_gate: Gate }

pub spec data Flight { policy_turns: Int, shuffled_turns: Int }

// The opponent draws first, from the flight's own stream, so the policy makes no difference to it.
pub spec fn Setup.shuffled_queue(self, seed: u64, number: Int) -> [Passenger] {
  @open_gate.queue(stream_for(seed, number))
}

pub spec fn Setup.policy_queue(self, seed: u64, number: Int) -> [Passenger] {
  @policy_gate.queue(after_spans(@open_gate.spans, stream_for(seed, number)))
}

pub spec fn Setup.flight(self, seed: u64, number: Int) -> Flight {
  Flight {
    policy_turns: turns_to_board(rows_of(@policy_queue(seed, number), @row_of)),
    shuffled_turns: turns_to_board(rows_of(@shuffled_queue(seed, number), @row_of)),
  }
}

// The flights numbered first..end.
pub spec fn Setup.flights(self, seed: u64, first: Int, end: Int) -> [Flight] {
  range_list(first, end).map(number => @flight(seed, number))
}
