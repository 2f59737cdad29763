// A knockout tournament for the lowest key. The players are keys `width` to `2 * width`, and each
// key n before those is the better of keys 2n and 2n + 1. The winner is returned, and not stored.
import ./key { Key }

pub spec fn is_played(keys: [Key], width: Int, winner: Key) -> Bool {
  opaque

  claim if result { 2 <= width and 2 * width <= keys.size }

  2 <= width
    and 2 * width <= keys.size
    and winner == min(keys[2], keys[3])
    and every at in 2..width { is_match_played(keys, at) }
}

// The matches were all played, but then this player's key may have changed.
pub spec fn is_played_but_for(keys: [Key], width: Int, player: Int) -> Bool {
  opaque

  2 <= width <= player < 2 * width <= keys.size
    and every at in 2..width { at == player / 2 or is_match_played(keys, at) }
}

spec fn is_match_played(keys: [Key], at: Int) -> Bool {
  0 <= 2 * at < keys.size - 1 and keys[at] == min(keys[2 * at], keys[2 * at + 1])
}

pub spec fn has_same_players(keys: [Key], before: [Key], width: Int) -> Bool {
  0 <= 2 * width <= min(keys.size, before.size)
    and every at in width..2 * width { keys[at] == before[at] }
}

pub inline fn play_all(edit keys: [Key], width: Size) -> Key {
  require 2 <= width and 2 * width <= keys.size
  claim is_played(keys, width, result) and has_same_players(keys, old keys, width)

  for at in reverse 1..width { keys[at] = min(keys[2 * at], keys[2 * at + 1]) }

  keys[1]
}

// Replays the matches above one player. Returns the winner.
pub inline fn replay(edit keys: [Key], width: Size, player: Size) -> Key {
  require (player | 1) < keys.size
  proved require is_played_but_for(keys, width, player)
  claim is_played(keys, width, result) and has_same_players(keys, old keys, width)

  var best = keys[player], at = player
  while at > 1 {
    invariant 1 <= at <= player and (at == player or at < width)
    invariant best == if at == player { keys[at] } else { min(keys[2 * at], keys[2 * at + 1]) }
    invariant every other in 2..width {
      other == (if at == player { at / 2 } else { at }) or is_match_played(keys, other)
    }

    keys[at] = best
    best = min(best, keys[at ^ 1])
    at >>= 1
  }

  best
}

pub proof fn changing_a_player(keys: [Key], width: Int, winner: Key, player: Int, key: Key) {
  require width <= player < 2 * width <= keys.size
  claim if is_played(keys, width, winner) {
    is_played_but_for(keys.with_item_at(player, key), width, player)
  }
}

pub proof fn winner_is_best(keys: [Key], width: Int, winner: Key) {
  require is_played(keys, width, winner)
  claim every at in width..2 * width { winner <= keys[at] }
  claim any at in width..2 * width { keys[at] == winner }

  prove every at in width..2 * width { winner <= keys[at] } by {
    winner_beats(keys, width, winner, at)
  }

  is_a_player(keys, width, winner, 2)
  is_a_player(keys, width, winner, 3)
}

proof fn winner_beats(keys: [Key], width: Int, winner: Key, at: Int) {
  require is_played(keys, width, winner), 2 <= at < 2 * width
  decreases at
  claim winner <= keys[at]

  if at >= 4 { winner_beats(keys, width, winner, at / 2) }
}

proof fn is_a_player(keys: [Key], width: Int, winner: Key, at: Int) {
  require is_played(keys, width, winner), 2 <= at < 2 * width
  decreases 2 * width - at
  claim any player in width..2 * width { keys[player] == keys[at] }

  if at < width {
    is_a_player(keys, width, winner, 2 * at)
    is_a_player(keys, width, winner, 2 * at + 1)
  }
}
