// Lines passengers up: group by group, and in a random order within each group.
import random
import ./cabin { Passenger }
import ./policy { Group }

// Each of the passengers 0..count is in the queue exactly once, and nobody else is.
pub spec fn holds_everyone_once(queue: [Passenger], count: Int) -> Bool {
  queue.size == count
    and queue.all(passenger => passenger < count)
    and every passenger in 0..count { queue.count(other => other == passenger) == 1 }
}

// Nobody is ahead of someone from an earlier group.
pub spec fn is_in_group_order(queue: [Passenger], group_of: [Group]) -> Bool {
  every behind in 0..queue.size {
    every ahead in 0..behind { group_of[queue[ahead]] <= group_of[queue[behind]] }
  }
}

// The places in the queue that one group takes.
pub data Span { group: Group, start: Size, end: Size }

pub type Gate {
  pub readonly group_of: List<Group>,
  pub readonly by_group: List<Passenger>,
  pub readonly spans: List<Span>,
}
  claim holds_everyone_once(@by_group, @group_of.size)
  claim is_in_group_order(@by_group, @group_of)
  claim every span in @spans {
    span.start <= span.end <= @by_group.size
      and every at in span.start..span.end { @group_of[@by_group[at]] == span.group }
  }

// Makes a gate from each passenger's group.
pub fn Gate.new(group_of: [Group]) -> Gate {
  claim result.group_of == group_of

  var by_group = List.filled_by(group_of.size, i => Passenger(i))
  by_group.sort_by(passenger => group_of[passenger])
  spans = group_spans(by_group.map(passenger => group_of[passenger]))
  Gate { group_of, by_group, spans }
}

// Makes a gate that calls everyone at once, so that its queues are completely shuffled.
pub fn Gate.without_groups(passenger_count: Size) -> Gate {
  Gate(List.filled(passenger_count, Group(0)))
}

// Splits the list into its runs of equal groups.
fn group_spans(groups: [Group]) -> List<Span> {
  claim every span in result {
    span.start <= span.end <= groups.size
      and every at in span.start..span.end { groups[at] == span.group }
  }

  var spans = List<Span>(), start: Size = 0
  for at, group in groups {
    if at + 1 == groups.size or groups[at + 1] != group {
      spans.push(Span { group, start, end: at + 1 })
      start = at + 1
    }
  }

  spans
}

// Fills `queue` with a new line of passengers. What it held before makes no difference.
pub fn Gate.line_up(self, edit rng: random.Rng, edit queue: [Passenger]) {
  require queue.size == @group_of.size
  claim holds_everyone_once(queue, @group_of.size)
  claim is_in_group_order(queue, @group_of)
  claim never allocates

  queue.copy_from(@by_group)
  for span in @spans {
    if span.end - span.start > 1 { rng.shuffle(edit queue[span.start..span.end]) }
  }
}
