// How the owl weighs a turn, and which of the scribe's turns in a game it calls slips.
import ./diary { Diary, played }
import ./game { Game, Turn }
import ./minimax { greatest_worth, true_worth }
import ./search { Survey, square_worth, victory_worth }

// The owl looks as far as the goose's reply.
const depth = 2

const least_slip = 2 * square_worth

pub type Cost = sure_win | tenths(Int)

// Turns are counted from 0.
pub data Slip { at: Size, taken: Turn, wisest: Turn, cost: Cost }

// What the owl says if it's asked, which is the same during a game and after it.
pub fn counsel(game: Game) -> Survey { search.survey(game, depth, 0) }

// What a turn costs, by plain minimax. It's none if the turn is no slip.
spec fn true_cost(game: Game, turn: Turn) -> Cost? {
  (best, worth) = (greatest_worth(game, game.turns(), 2), true_worth(game, turn, 2))
  if game.history.orders.size >= 18 {
    return if best > 10_000 and worth <= 10_000 { :sure_win } else { none }
  }

  if best - worth >= 20 { :tenths(best - worth) } else { none }
}

// What one of a diary's turns cost the scribe, in the game as it stood then.
spec fn cost_at(diary: Diary, at: Size) -> Cost? {
  turn = try diary.turns.get(at)
  game = try played(diary.yard, diary.turns[..at])
  if game.mover == :scribe { true_cost(game, turn) } else { none }
}

// The owl never scolds a turn for want of one that was illegal, or no better.
spec fn is_fair(slip: Slip, game: Game) -> Bool {
  game.allows(slip.wisest)
    and slip.wisest == counsel(game).choice()
    and true_worth(game, slip.wisest, 2) == greatest_worth(game, game.turns(), 2)
    and true_worth(game, slip.wisest, 2) > true_worth(game, slip.taken, 2)
}

spec fn is_true_of(slip: Slip, diary: Diary) -> Bool {
  slip.cost == cost_at(diary, slip.at)
    and slip.taken == diary.turns[slip.at]
    and played(diary.yard, diary.turns[..slip.at]) is some(game)
    and is_fair(slip, game)
}

spec fn comes_before(first: Slip, second: Slip) -> Bool {
  if first.cost == second.cost { return first.at < second.at }
  :tenths(lesser) = second.cost else return false
  :tenths(greater) = first.cost else return true
  greater > lesser
}

// Every slip of the scribe's, worst first, and the earlier on a tie.
pub fn slips(diary: Diary) -> List<Slip> {
  require diary.story() is not none
  claim every slip in result { is_true_of(slip, diary) }
  claim every at in 0..diary.turns.size {
    cost_at(diary, at) is none or any slip in result { slip.at == at }
  }

  claim every later in 1..result.size { comes_before(result[later - 1], result[later]) }

  var found = List<Slip>()
  for at in 0..diary.turns.size {
    // The slips so far were found in the order of their turns.
    invariant every slip in found { slip.at < at }
    invariant every later in 0..found.size {
      every earlier in 0..later { found[earlier].at < found[later].at }
    }

    if slip_at(diary, at) is some(slip) { found.push(slip) }
  }

  found.sorted_by(slip => rank(slip))
}

fn rank(slip: Slip) -> (Int, Int, Int) {
  match slip.cost {
    :sure_win => (0, 0, slip.at)
    :tenths(cost) => (1, -cost, slip.at)
  }
}

fn slip_at(diary: Diary, at: Size) -> Slip? {
  require at < diary.turns.size and diary.story() is not none
  claim result?.cost == cost_at(diary, at)
  claim if result is some(slip) { slip.at == at and is_true_of(slip, diary) }

  game = diary.game_after(at)
  if game.mover != :scribe { return none }
  judge(game, at, diary.turns[at])
}

fn judge(game: Game, at: Size, taken: Turn) -> Slip? {
  require game.allows(taken)
  claim result?.cost == true_cost(game, taken)
  claim if result is some(slip) {
    slip.at == at and slip.taken == taken and is_fair(slip, game)
  }

  wisest = counsel(game).choice() else panic("a game that allows a turn isn't over")
  (best, worth) = (search.weigh(game, wisest, depth), search.weigh(game, taken, depth))

  // Once the end is in sight, the owl's figures are about winning, and no longer about squares.
  if game.lines_left() <= depth {
    if best > victory_worth >= worth { return Slip { at, taken, wisest, cost: :sure_win } }
    return none
  }

  if best - worth < least_slip { return none }
  Slip { at, taken, wisest, cost: :tenths(best - worth) }
}

// A turn that the owl takes for a sure win wins at once, or else after any reply at all.
pub proof fn sure_wins_are_sure(game: Game, turn: Turn, reply: Turn) {
  require game.allows(turn) and true_worth(game, turn, 2) > 10_000

  spec next = game.after(turn)
  claim not next.is_over() or next.outcome() == :won(game.mover)
  claim not next.allows(reply) or next.after(reply).outcome() == :won(game.mover)

  prove not next.allows(reply) or true_worth(next, reply, 1) < -10_000
}
