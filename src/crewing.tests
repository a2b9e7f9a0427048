import random

// Each option is just the needs that it serves.
fn crewing_of(needs: Size, brigades: [List<List<Size>>]) -> Crewing {
  Crewing {
    needs,
    brigades: brigades.map(options => options.map(serves => Option {
      lineup: [],
      merit: (0, 0),
      serves,
    })),
  }
}

// The cover that each way of choosing gives.
fn every_cover(crewing: Crewing) -> List<List<Int>> {
  var covers: List<List<Int>> = [List.filled(crewing.needs, 0)]
  for options in crewing.brigades {
    covers = covers.flat_map(cover => options.map(option => {
      var more = copy cover
      for need in option.serves { more[need] += 1 }
      more
    }))
  }

  covers
}

fn reaches(cover: [Int], floors: [Int]) -> Bool {
  every at, floor in floors { cover[at] >= floor }
}

test "the first choice of options that reaches the floors is taken, or else nothing changes" {
  var reached = 0
  for seed in 0..2000 {
    var rng = random.new(u64(seed))
    var crewing = crewing_of(5, List.filled_by(6, _ => List.filled_by(rng.between(1, 3), _ => {
      List.filled_by(rng.between(1, 4), _ => Size(rng.below(5)))
    })))

    floors = List.filled_by(5, _ => rng.between(1, 4))
    original = copy crewing
    first = every_cover(crewing).first_where(cover => reaches(cover, floors))
    is_possible = first is not none
    expect (seed, crewing.try_for(floors)) == (seed, is_possible)
    expect if is_possible { crewing.cover() == first } else { crewing == original }
    if is_possible { reached += 1 }
  }

  expect 500 < reached < 1500
}

test "sixty crews are shared among three kinds without trying every way" {
  one_of_each: List<List<Size>> = [[0], [1], [2]]
  var crewing = crewing_of(3, List.filled(60, one_of_each))
  expect crewing.try_for([20, 20, 0]) and crewing.find_most(2, [20, 20, 0]) == 20
}
