part of slots

pub proof fn winners_slot<T: Plain>(
  keys: [Key],
  values: [T],
  width: Int,
  winner: Key,
  vacancies: [Int],
) {
  slot = spare(winner)

  require are_sound(keys, width, vacancies), is_played(keys, width, winner), width <= values.size

  claim slot < width and keys[width + slot] == winner
  claim if winner < after_all { not vacancies.has(slot) }
  claim every entry: Entry<T> {
    if winner < after_all and is_winner(values, winner, entry) { holds(keys, values, width, entry) }
  }

  claim every entry: Entry<T> {
    if holds(keys, values, width, entry) { entry.key >= winner - slot }
  }

  tournament.winner_is_best(keys, width, winner)
}

// Matches and unused space make no difference to the slots.
pub proof fn same_slots<T: Plain>(
  keys: [Key],
  values: [T],
  keys_before: [Key],
  values_before: [T],
  width: Int,
  vacancies: [Int],
) {
  require has_same_players(keys, keys_before, width), width <= min(values.size, values_before.size)
  require every slot in 0..width { identical(values[slot], values_before[slot]) }
  require are_sound(keys_before, width, vacancies)
  claim are_sound(keys, width, vacancies) and are_numbered(keys, width)
  claim every entry: Entry<T> {
    holds(keys, values, width, entry) == holds(keys_before, values_before, width, entry)
  }
}
