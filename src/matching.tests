// A set of six holders, with a bit for each.
type Members = Int where 0 <= it < 64
type Count = Int where 0 <= it <= 3
type Step = add(Members, Count) | remove(Count)

fn pool_of(members: Int) -> Pool {
  var holders = List<Size>()
  for holder in 0..6 {
    if ((members >> holder) & 1) == 1 { holders.push(holder) }
  }

  Frozen.of(holders)
}

// Hall's theorem: the seats can be filled unless some set of holders has more seats to itself than
// it has members.
fn can_fill(seats: [Int]) -> Bool {
  for members in 0..64 {
    if seats.count(seat => (seat | members) == members) > pool_of(members).size { return false }
  }

  true
}

test "a holder changes seats to make room" {
  var matching = Matching(6)
  expect matching.add(pool_of(0b011), 1) and matching.add(pool_of(0b110), 1)
  expect matching.add(pool_of(0b001), 1)
  expect matching.seats.map(seat => seat.holder) == [1, 2, 0]
}

test "seats are added exactly when they can all be filled" (steps: List<Step>) {
  var matching = Matching(6), model = List<Int>()
  for step in steps {
    match step {
      :add(members, count) => {
        var grown = copy model
        grown.grow_by(count, members)
        expect matching.add(pool_of(members), count) == can_fill(grown)
        if can_fill(grown) { model = grown }
      }
      :remove(count) => {
        model.truncate(max(model.size - count, 0))
        matching.truncate(model.size)
      }
    }

    for holder in 0..6 {
      without = model.map(members => members & ~(1 << holder))
      expect matching.depends_on(holder) == not can_fill(without)
    }

    expect matching.seats.size == model.size
    expect Set.of(matching.seats.map(seat => seat.holder)).size == model.size
    for at, seat in matching.seats { expect pool_of(model[at]).has(seat.holder) }
  }
}
