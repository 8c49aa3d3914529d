// The arithmetic that takes a count to the official moment.
//
// The official moment is the very start of its minute, so a movement in that minute comes after it.
// A count has no such place in its minute, which is why a movement beside it forces a recount.
import ../share/minutes { Minute }
import ../share/stock { Count, Movement }

// No server could hold this many for one item. It shows the prover that their sum can't overflow.
pub const most_movements = 1_000_000_000

// `effect` is what the movement adds to the count on the way to the official moment.
pub data Step { movement: Movement, effect: Int }

// The steps from the count to the official moment, in the order that they're met.
pub fn steps(count: Count, movements: [Movement], moment: Minute) -> List<Step> {
  require movements.size <= most_movements

  // Each movement that's on one side of the count and the other side of the moment is there once,
  // and nothing else is.
  claim if not has_clash(count, movements) {
    is_permutation(
      result.map(step => step.movement),
      movements.filter(it => (it.minute < count.minute) != (it.minute < moment)),
    )
  }

  claim every step in result { step.effect == effect(step.movement, moment) }
  claim count.quantity + result.sum(step => step.effect) == figure(count, movements, moment)
  claim every step in result { is_between(step.movement, count, moment) }
  claim every i in 1..result.size {
    distance(result[i - 1].movement, count) <= distance(result[i].movement, count)
  }

  movements
    .filter(it => is_between(it, count, moment))
    .sorted_by(it => distance(it, count))
    .map(movement => Step { movement, effect: effect(movement, moment) })
}

// The stock at the official moment.
pub fn figure(count: Count, movements: [Movement], moment: Minute) -> Int {
  require movements.size <= most_movements
  claim if not has_clash(count, movements) {
    result - count.quantity
      == movements.sum(it => change_before(it, moment) - change_before(it, count.minute))
  }

  count.quantity
    + movements.filter(it => is_between(it, count, moment)).sum(it => effect(it, moment))
}

fn is_between(movement: Movement, count: Count, moment: Minute) -> Bool {
  count.minute < movement.minute < moment or moment <= movement.minute < count.minute
}

// Going forward repeats a movement, and going backward undoes it.
fn effect(movement: Movement, moment: Minute) -> Int {
  if movement.minute < moment { movement.change() } else { -movement.change() }
}

fn distance(movement: Movement, count: Count) -> Int { (movement.minute - count.minute).abs() }

// Nobody can tell whether a movement in the count's own minute came before it or after.
pub fn has_clash(count: Count, movements: [Movement]) -> Bool {
  movements.any(it => it.minute == count.minute)
}

// The movements that are so near the count that a watch which is a little out would put them on its
// wrong side.
pub fn close_calls(count: Count, movements: [Movement], margin: Int) -> List<Movement> {
  claim is_permutation(
    result,
    movements.filter(it => count.minute - margin <= it.minute <= count.minute + margin),
  )

  movements.filter(it => distance(it, count) <= margin).sorted_by(it => distance(it, count))
}

// What's really on the shelf as a minute begins, if the shop began with `opening`.
spec fn shelf(opening: Int, movements: [Movement], minute: Minute) -> Int {
  opening + movements.sum(it => change_before(it, minute))
}

pub spec fn change_before(movement: Movement, minute: Minute) -> Int {
  if movement.minute < minute { movement.change() } else { 0 }
}

// Trading never shows up as lost or extra stock. Whenever a true count is made, it leads to what
// was really there at the official moment.
pub proof fn a_true_count_gives_the_true_stock(
  opening: Int,
  count: Count,
  movements: [Movement],
  moment: Minute,
) {
  require movements.size <= most_movements and not has_clash(count, movements)
  require count.quantity == shelf(opening, movements, count.minute)
  claim figure(count, movements, moment) == shelf(opening, movements, moment)
}
