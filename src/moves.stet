// Works out from a series of renames what has become of each name.
import ./places { is_within }

// `to` is none if the new name is in a folder that isn't watched.
pub data Move { from: Text, to: Text?, is_folder: Bool = false }

pub data Outcome {
  first_names: Map<Text, Text> = Map(),  // of the files that have been renamed, by their latest
  // The moves whose files can only be found by a search, each from the first name that it had.
  departures: List<Move> = [],
}

pub fn outcome_of(moves: [Move]) -> Outcome {
  var first_names = Map<Text, Text>(), departures = List<Move>()
  for move in moves {
    first = first_names.swap_remove(move.from) else move.from
    if move.to is some(to) and not move.is_folder {
      first_names[to] = first
      continue
    }

    departures.push(Move { ..move, from: first })
    if not move.is_folder { continue }
    for name, earlier in first_names {
      if is_within(name, move.from) { departures.push(Move { from: earlier, to: none }) }
    }

    first_names.retain((name, _) => not is_within(name, move.from))
  }

  Outcome { first_names, departures }
}
