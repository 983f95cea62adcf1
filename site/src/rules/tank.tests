import random
import ./snail { lay_egg, name_of }

fn egg_of(tank: Tank, mother: Size, father: Size) -> Egg {
  var rng = random.new(7)
  lay_egg(tank.snails[mother], tank.snails[father], edit rng)
}

test "a hatchling is a generation on from its later parent" {
  var tank = Tank()
  id = tank.hatch(egg_of(tank, 0, 1))
  expect tank.get(id)?.egg.generation == 1
  expect egg_of(tank, 0, 6).generation == 2
}

test "care reaches only the snail that it's for" {
  var tank = Tank()
  id = tank.hatch(egg_of(tank, 0, 1))
  tank.care_for(id, :fast)
  tank.follow(id, Routine {}, 9)
  tank.care_for(99, :fast)
  expect tank.snails.map(snail => snail.diary.age) == [360, 360, 360, 360, 360, 150, 10]
}

test "wild snails stay, and a released snail's name isn't given again" {
  var tank = Tank()
  egg = egg_of(tank, 0, 1)
  first = tank.hatch(egg)
  tank.release(first)
  tank.release(0)
  _ = tank.hatch(egg)
  expect tank.snails.map(snail => snail.id) == [0, 1, 2, 3, 4, 5, 7]
  expect name_of(6) == "Winkle" and name_of(36) == "Winkle 2"
}

test "a wild snail stands in for a parent that's missing, young or chosen twice" {
  tank = Tank()
  pairs =
    [(3, 2), (99, 4), (99, 0), (0, 5), (2, 2)].map(((mother, father)) => tank.pair(mother, father))
  expect pairs.map(((mother, father)) => (mother.id, father.id))
    == [(3, 2), (0, 4), (1, 0), (0, 1), (0, 2)]
}

test "a tank reads back as it was saved" {
  var tank = Tank()
  _ = tank.hatch(egg_of(tank, 2, 3))
  expect json.try_decode<Tank>(json.encode(tank)) == tank
}

// The first release saved this. Snail 7 is a child of 1 and of 6, which has been released, and
// snail 8 is a child of 3 and 7.
const first_release: [u8] = embed "golden/first_release.json"

// The cells were counted by a separate program, written from README.md.
test "a tank that the first release saved is still read, and prints the same shells" {
  tank = json.decode<Tank>(first_release.utf8_lossy())
  expect tank.snails.map(snail => snail.rule().number()) == [30, 170, 178, 73, 90, 126, 10, 11]
  expect tank.snails.map(snail => snail.shell().rows.sum(row => row.count(is_on => is_on)))
    == [12283, 7220, 12395, 10059, 9678, 3271, 1668, 9]
}

// A saved tank as someone might write it by hand, with none of a Tank's claims.
data Handwritten is Json { snails: List<Snail>, next_id: Size }

fn is_read_after(tamper: fn(edit Handwritten)) -> Bool {
  var saved = json.decode<Handwritten>(first_release.utf8_lossy())
  tamper(edit saved)
  json.try_decode<Tank>(json.encode(saved)) is not none
}

test "a saved tank needs a grown pair that can't be released" {
  expect is_read_after((edit saved) => saved.snails.truncate(2))
  expect not is_read_after((edit saved) => saved.snails.truncate(1))
  expect not is_read_after((edit saved) => saved.snails.clear())
  expect not is_read_after((edit saved) => saved.snails.retain(snail => snail.id is 0 | 5))
  expect not is_read_after((edit saved) => saved.snails.retain(snail => snail.id is 0 | 7))
}

test "a saved tank can't give an id twice, now or later, or have them out of order" {
  expect is_read_after((edit saved) => saved.next_id = 20)
  expect not is_read_after((edit saved) => saved.snails[5].id = 4)
  expect not is_read_after((edit saved) => saved.snails[5].id = 0)
  expect not is_read_after((edit saved) => saved.next_id = 8)
  expect not is_read_after((edit saved) => saved.snails.swap(6, 7))
}
