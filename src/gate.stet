// Lines passengers up: group by group, and in a random order within each group.
import random { Rng }
import ./cabin { Passenger }
import ./policy { Group }
import ./shuffles { after_shuffle, shuffled }

// Each of the passengers 0..count is in the queue exactly once, and nobody else is.
pub spec fn holds_everyone_once(queue: [Passenger], count: Int) -> Bool {
  queue.size == count
    and queue.all(passenger => passenger < count)
    and every passenger in 0..count { queue.count(other => other == passenger) == 1 }
}

// Nobody is ahead of someone from an earlier group.
pub spec fn is_in_group_order(queue: [Passenger], group_of: [Group]) -> Bool {
  every behind in 0..queue.size {
    every ahead in 0..behind { group_of[queue[ahead]] <= group_of[queue[behind]] }
  }
}

// The places in the queue that one group takes.
pub data Span { group: Group, start: Size, end: Size }

// The spans take the places up to `end` in turn, with none left out.
pub spec fn fill_places(spans: [Span], end: Int) -> Bool {
  (spans.last()?.end else 0) == end and every i, span in spans {
    span.start < span.end <= end and span.start == if i == 0 { 0 } else { spans[i - 1].end }
  }
}

// Shuffles each span's items, one span after another.
pub spec fn lined_up<T: Exact>(items: [T], spans: [Span], rng: Rng) -> [T] {
  decreases spans.size

  span = spans.last() else return []
  earlier = spans[..spans.size - 1]
  if not span.start <= span.end <= items.size { return [] }
  lined_up(items, earlier, rng) + shuffled(items[span.start..span.end], after_spans(earlier, rng))
}

pub spec fn after_spans(spans: [Span], rng: Rng) -> Rng {
  decreases spans.size

  span = spans.last() else return rng
  after_shuffle(after_spans(spans[..spans.size - 1], rng), span.end - span.start)
}

pub type Gate {
  pub readonly group_of: List<Group>,
  pub readonly by_group: List<Passenger>,
  pub readonly spans: List<Span>,
}
  claim holds_everyone_once(@by_group, @group_of.size)
  claim is_in_group_order(@by_group, @group_of)
  claim every span in @spans {
    span.start <= span.end <= @by_group.size
      and every at in span.start..span.end { @group_of[@by_group[at]] == span.group }
  }
  // Everyone is in a span, and no group is split over two, so a shuffle leaves nobody out.
  claim fill_places(@spans, @by_group.size)
  claim every i in 1..@spans.size { @spans[i - 1].group < @spans[i].group }

// The queue that these random numbers give.
pub spec fn Gate.queue(self, rng: Rng) -> [Passenger] { lined_up(@by_group, @spans, rng) }

// Whatever the random numbers are, a queue holds everyone once and is in group order.
pub proof fn every_queue_is_legal(gate: Gate, rng: Rng) {
  claim holds_everyone_once(gate.queue(rng), gate.group_of.size)
  claim is_in_group_order(gate.queue(rng), gate.group_of)

  places_keep_their_groups(gate, gate.spans.size, rng)
}

proof fn places_keep_their_groups(gate: Gate, called: Int, rng: Rng) {
  decreases called
  require 0 <= called <= gate.spans.size

  queue = lined_up(gate.by_group, gate.spans[..called], rng)
  end = if called == 0 { 0 } else { gate.spans[called - 1].end }
  claim queue.size == end and is_permutation(queue, gate.by_group[..end])
  claim every at, passenger in queue {
    gate.group_of.get(passenger) == gate.group_of[gate.by_group[at]]
  }

  if called > 0 {
    span = gate.spans[called - 1]
    members = gate.by_group[span.start..span.end]
    order = shuffled(members, after_spans(gate.spans[..called - 1], rng))
    places_keep_their_groups(gate, called - 1, rng)
    prove queue == lined_up(gate.by_group, gate.spans[..called - 1], rng) + order
  }
}

// Makes a gate from each passenger's group.
pub fn Gate.new(group_of: [Group]) -> Gate {
  claim result.group_of == group_of

  // A group is in seat order before it's shuffled.
  claim every at in 1..result.by_group.size {
    (ahead, behind) = (result.by_group[at - 1], result.by_group[at])
    group_of[ahead] < group_of[behind] or ahead < behind
  }

  var by_group = List.filled_by(group_of.size, i => Passenger(i))
  by_group.sort_by(passenger => group_of[passenger])
  spans = group_spans(by_group.map(passenger => group_of[passenger]))
  Gate { group_of, by_group, spans }
}

// Makes a gate that calls everyone at once, so that its queues are completely shuffled.
pub fn Gate.without_groups(passenger_count: Size) -> Gate {
  claim result.group_of.size == passenger_count and result.spans.size <= 1
  claim every at, passenger in result.by_group { passenger == at }

  Gate(List.filled(passenger_count, Group(0)))
}

// Splits the list into its runs of equal groups.
fn group_spans(groups: [Group]) -> List<Span> {
  claim every span in result {
    span.start <= span.end <= groups.size
      and every at in span.start..span.end { groups[at] == span.group }
  }

  claim fill_places(result, groups.size)
  claim every i in 1..result.size { result[i - 1].group != result[i].group }

  var spans = List<Span>(), start: Size = 0
  for at, group in groups {
    invariant fill_places(spans, start) and start <= at
    invariant if at < groups.size {
      every earlier in start..at { groups[earlier] == groups[at] }
    }

    if at + 1 == groups.size or groups[at + 1] != group {
      spans.push(Span { group, start, end: at + 1 })
      start = at + 1
    }
  }

  spans
}

// Fills `queue` with a new line of passengers. What it held before makes no difference.
pub fn Gate.line_up(self, edit rng: Rng, edit queue: [Passenger]) {
  require queue.size == @group_of.size
  claim holds_everyone_once(queue, @group_of.size)
  claim is_in_group_order(queue, @group_of)
  claim queue == @queue(old rng) and rng == after_spans(@spans, old rng)
  claim never allocates

  proof every_queue_is_legal(self, rng)
  queue.copy_from(@by_group)
  for called, span in @spans {
    spec done = if called == 0 { 0 } else { @spans[called - 1].end }

    invariant queue[..done] == lined_up(@by_group, @spans[..called], old rng)
    invariant queue[done..] == @by_group[done..]
    invariant rng == after_spans(@spans[..called], old rng)

    proof shuffles.matches_library(queue[span.start..span.end], rng)
    if span.end - span.start > 1 { rng.shuffle(edit queue[span.start..span.end]) }
  }
}
