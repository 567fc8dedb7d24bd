import random
import shading { vec2 }
import ../rules/hex { cell_at }
import ../rules/tubers { Tuber }
import ./fixtures { one_family, open_row }

fn forage_for(edit colony: Colony, seconds: Int) {
  for _ in 0..seconds * 20 {
    for id in 0..colony.rats.size { step(id, edit colony, 0.05) }
    colony.step(0.05)
  }
}

test "three foragers share a tuber, and every bite reaches the larder once" {
  var colony = one_family()
  open_row(edit colony, 6, 20, 35)
  colony.families[0].larder = 4.0
  colony.discover(Tuber { cell: cell_at(36, 6), bites: 7 })
  forage_for(edit colony, 60)

  // Fifteen animals eat three bites in that minute.
  expect colony.harvest.is_empty() and (colony.families[0].larder - 8.0).abs() < 0.0001
}

test "a tuber in a burrow that they can't walk to is left alone" {
  var colony = one_family()
  open_row(edit colony, 6, 30, 35)
  colony.discover(Tuber { cell: cell_at(36, 6), bites: 7 })
  forage_for(edit colony, 30)
  expect colony.harvest[0].bites == 7
}

// ## Sharing

// The western larder is empty. The middle family has no pups, so its larder only feeds it.
fn neighbors(middle_larder: F64, have_met: Bool) -> Colony {
  var colony = Colony.new(random.new(1), [vec2(20.25, 5.7), vec2(50.25, 5.7)])
  (colony.families[0].larder, colony.families[1].larder) = (0.0, middle_larder)
  colony.families[1].last_birth = 1000.0
  if have_met { open_row(edit colony, 6, 20, 50) }
  colony
}

fn visitors(colony: Colony) -> Int {
  colony.rats.count(rat => rat.role is :foraging(:visiting(_)))
}

// Returns how many bites were taken from the middle larder, and how many reached the western one.
// Each has to be with a western forager who's standing there.
fn bites_shared(edit colony: Colony, seconds: Int) -> (Int, Int) {
  var taken = 0, brought = 0
  for _ in 0..seconds * 20 {
    for id in 0..colony.rats.size {
      (west, middle) = (colony.families[0].larder, colony.families[1].larder)
      step(id, edit colony, 0.05)
      rat = colony.rats[id]
      if colony.families[1].larder != middle {
        expect middle > 10.0 and colony.families[1].larder == middle - 1.0
        expect rat.family == 0
          and rat.has_bite()
          and rat.is_at(colony.families[1].pantry(), colony.burrow)
        taken += 1
      }

      if colony.families[0].larder != west {
        expect colony.families[0].larder == west + 1.0
        expect rat.family == 0
          and not rat.has_bite()
          and rat.is_at(colony.families[0].pantry(), colony.burrow)
        brought += 1
      }
    }

    colony.step(0.05)
  }

  (taken, brought)
}

test "no bite crosses between burrows that are apart, and once they meet, each forager fetches one" {
  var colony = neighbors(30.0, false)
  expect bites_shared(edit colony, 60) == (0, 0) and visitors(colony) == 0
  open_row(edit colony, 6, 20, 50)
  expect bites_shared(edit colony, 60) == (3, 3)
}

test "a forager takes nothing from a larder that's down to ten by the time it gets there" {
  (larder, bites) = each((10.0, 0), (11.0, 1), (12.0, 2))
  var colony = neighbors(30.0, true)
  while visitors(colony) < 3 { forage_for(edit colony, 1) }
  colony.families[1].larder = larder
  expect bites_shared(edit colony, 15) == (bites, bites) and visitors(colony) == 0
}

test "nobody sets off for relatives with a bite at home, a tuber in reach, or none to be had" {
  (west, middle, has_tuber) = each((1.0, 30.0, false), (0.0, 30.0, true), (0.0, 10.0, false))
  var colony = neighbors(middle, true)
  colony.families[0].larder = west
  if has_tuber {
    open_row(edit colony, 6, 50, 75)
    colony.discover(Tuber { cell: cell_at(76, 6), bites: 12 })
  }

  for _ in 0..10 {
    forage_for(edit colony, 1)
    expect visitors(colony) == 0
  }
}

test "a found tuber that's out of reach doesn't stop a forager going to its relatives" {
  var colony = neighbors(30.0, true)
  open_row(edit colony, 20, 30, 35)
  colony.discover(Tuber { cell: cell_at(36, 20), bites: 7 })
  expect bites_shared(edit colony, 30) == (3, 3)
}
