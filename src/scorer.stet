// Times one queue at a time, by the fastest method that suits the cabin's size.
import ./aisle { rows_of, turns_to_board }
import ./cabin { Cabin, Passenger, Row }
import ./gate { holds_everyone_once }
import ./patience
import ./seat_sets { SeatSets }

type Method =
  | up_to_128(SeatSets<2>)
  | up_to_256(SeatSets<4>)
  | up_to_512(SeatSets<8>)
  | any_size(tops: List<Row>)

pub type Scorer { pub readonly cabin: Cabin, method: Method }
  // The method was set up for this cabin.
  claim match @method {
    :up_to_128(sets) => sets.row_of == @cabin.row_of
    :up_to_256(sets) => sets.row_of == @cabin.row_of
    :up_to_512(sets) => sets.row_of == @cabin.row_of
    :any_size(tops) => tops.size == @cabin.row_of.size
  }

pub fn Scorer.new(cabin: Cabin) -> Scorer { Scorer { cabin, method: fastest_method(cabin) } }

fn fastest_method(cabin: Cabin) -> Method {
  if seat_sets.for_cabin<2>(cabin) is some(sets) { return :up_to_128(sets) }
  if seat_sets.for_cabin<4>(cabin) is some(sets) { return :up_to_256(sets) }
  if seat_sets.for_cabin<8>(cabin) is some(sets) { return :up_to_512(sets) }
  :any_size(List.filled(cabin.passenger_count(), Row(0)))
}

// Returns how many turns the queue takes to board.
pub fn Scorer.turns(edit self, queue: [Passenger]) -> Size {
  proved require holds_everyone_once(queue, @cabin.row_of.size)
  claim result == turns_to_board(rows_of(queue, @cabin.row_of))
  claim never allocates

  match edit @method {
    :up_to_128(sets) => sets.count_piles(queue)
    :up_to_256(sets) => sets.count_piles(queue)
    :up_to_512(sets) => sets.count_piles(queue)
    :any_size(tops) => patience.count_piles(queue, @cabin.row_of, edit tops)
  }
}
