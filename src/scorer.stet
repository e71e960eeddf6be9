// Times queues, by the fastest method that suits the cabin's size.
import ./cabin { Cabin, Passenger, Row }
import ./patience
import ./seat_sets { SeatSets }

type Method =
  | up_to_128(SeatSets<2>)
  | up_to_256(SeatSets<4>)
  | up_to_512(SeatSets<8>)
  | any_size(row_of: List<Row>, tops: List<Row>)

pub type Scorer { method: Method }

pub fn Scorer.new(cabin: Cabin) -> Scorer { Scorer { method: fastest_method(cabin) } }

fn fastest_method(cabin: Cabin) -> Method {
  if seat_sets.for_cabin<2>(cabin) is some(sets) { return :up_to_128(sets) }
  if seat_sets.for_cabin<4>(cabin) is some(sets) { return :up_to_256(sets) }
  if seat_sets.for_cabin<8>(cabin) is some(sets) { return :up_to_512(sets) }
  :any_size(cabin.row_of, List.filled(cabin.passenger_count(), Row(0)))
}

// Returns how many turns the queue takes to board. It must hold each passenger exactly once.
pub fn Scorer.turns(edit self, queue: [Passenger]) -> Size {
  claim never allocates

  match edit @method {
    :up_to_128(sets) => sets.count_piles(queue)
    :up_to_256(sets) => sets.count_piles(queue)
    :up_to_512(sets) => sets.count_piles(queue)
    :any_size(row_of, tops) => patience.count_piles(queue, row_of, edit tops)
  }
}
