// Turns the names that were typed for a race or a league into policies that all have one cabin.
import ./built_in { BuiltIn }
import ./input { Source, name_of }
import ./policy { Policy }
import ./refusal { Refusal }
import ./seat_map { SeatMap }
import ./typed_shape { TypedShape }

// The policies are in the order typed. If any were fitted to a map, `fitted_to` is its name.
pub data Lineup { names: List<Text>, policies: List<Policy>, fitted_to: Text? = none }
  where names.size == policies.size

const max_policies = 16

pub fn for_race(source: Source, shape: TypedShape) -> Lineup { choose([source], shape) }

pub fn for_league(sources: [Source], shape: TypedShape) -> Lineup {
  if not 2 <= sources.size <= max_policies { fail Refusal.league_size(max_policies) }

  for at, source in sources {
    if sources[..at].any(earlier => earlier.text() == source.text()) {
      fail Refusal.entered_twice(name_of(source))
    }
  }

  choose(sources, shape)
}

// A seat map, and where it is among the sources. The first gives the contest its cabin, and of the
// later ones only the policies are kept.
type FirstMap { at: Size, map: SeatMap }
type LaterMap { at: Size, policy: Policy }

// Every map is read before any cabin is refused.
fn choose(sources: [Source], shape: TypedShape) -> Lineup {
  var built_ins = List<BuiltIn>(), first_map: FirstMap? = none, later_maps = List<LaterMap>()
  for at, source in sources {
    if input.find_built_in(source) is some(chosen) {
      built_ins.push(chosen)
      continue
    }

    map = input.read_map(source, if_missing: :no_such_file_or_built_in(source.text()))
    if first_map is none {
      first_map = FirstMap { at, map }
    } else {
      later_maps.push(LaterMap { at, policy: map.into_policy() })
    }
  }

  names = sources.map(name_of)
  first = take first_map else {
    full_cabin = shape.or_default()
    return Lineup { names, policies: built_ins.map(chosen => chosen.policy(full_cabin)) }
  }

  if shape.is_given() { fail Refusal.size_with_map }
  fitted_to = if built_ins.is_empty() { none } else { some(names[first.at]) }
  policies = on_first_map(names, built_ins, first, later_maps)
  Lineup { names, policies, fitted_to }
}

// Fits the built-in policies to the first map, and puts the maps' own policies in their places.
fn on_first_map(
  names: [Text],
  built_ins: [BuiltIn],
  take first: FirstMap,
  take later_maps: List<LaterMap>,
) -> List<Policy> {
  spec cabin = (old first).map.policy.cabin
  claim if succeeds { result.all(policy => policy.cabin == cabin) }

  for LaterMap { at, policy } in later_maps {
    if policy.cabin.first_different_row(first.map.policy.cabin) is some(row) {
      fail Refusal.other_cabin(names[at], names[first.at], row)
    }
  }

  var policies = built_in.fitted_to(built_ins, first.map)
  policies.insert(first.at, first.map.into_policy())
  for later in take later_maps {
    invariant policies.all(policy => policy.cabin == cabin)

    policies.insert(later.at, later.policy)
  }

  policies
}
