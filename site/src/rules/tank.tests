import random
import ./genome { Genome }
import ./row { Rule }
import ./snail { Parents, lay_egg, name_of }

fn egg_of(tank: Tank, mother: Size, father: Size) -> Egg {
  var rng = random.new(7)
  lay_egg(tank.snails[mother], tank.snails[father], edit rng)
}

test "a hatchling is a generation on from its later parent" {
  var tank = Tank()
  id = tank.hatch(egg_of(tank, 0, 1))
  expect tank.get(id)?.egg.generation == 1
  expect egg_of(tank, 0, 6).generation == 2
}

// A table that's all the mother's, from parents with these tables.
fn genome_from(mother: u8, father: u8) -> Genome {
  Genome(Rule.numbered(mother), Rule.numbered(father), [:mother; 8])
}

test "an egg hatches only with the tables of the parents that it names" {
  var tank = Tank()
  egg = egg_of(tank, 0, 4)
  for (mother, father) in [(u8(110), u8(90)), (30, 110), (90, 30)] {
    expect tank.hatch(Egg { ..egg, genome: genome_from(mother, father) }) fails Refusal.parent_gone
  }

  expect tank.hatch(Egg { ..egg, parents: none }) fails Refusal.parent_gone
  expect tank == Tank()
  expect tank.hatch(Egg { ..egg, genome: genome_from(30, 90) }) == 6
}

test "care reaches only the snail that it's for" {
  var tank = Tank()
  id = tank.hatch(egg_of(tank, 0, 1))
  tank.care_for(id, :fast)
  tank.follow(id, 9)
  tank.care_for(99, :fast)
  expect tank.snails.map(snail => snail.diary.age) == [360, 360, 360, 360, 360, 150, 10]
}

test "only a snail that's here and not yet grown can grow" {
  expect Tank().check_can_grow(5) succeeds
  expect Tank().check_can_grow(0) fails Refusal.already_grown
  expect Tank().check_can_grow(6) fails Refusal.gone_before_care
}

test "wild snails stay, and a released snail's name isn't given again" {
  var tank = Tank()
  egg = egg_of(tank, 0, 1)
  first = tank.hatch(egg)
  tank.release(first)
  tank.release(0)
  _ = tank.hatch(egg)
  expect tank.snails.map(snail => snail.id) == [0, 1, 2, 3, 4, 5, 7]
  expect name_of(6) == "Winkle" and name_of(36) == "Winkle 2"
}

test "a wild snail stands in for a parent that's missing, young or chosen twice" {
  tank = Tank()
  pairs =
    [(3, 2), (99, 4), (99, 0), (0, 5), (2, 2)].map(((mother, father)) => tank.pair(mother, father))
  expect pairs.map(((mother, father)) => (mother.id, father.id))
    == [(3, 2), (0, 4), (1, 0), (0, 1), (0, 2)]
}

// These reach a wild snail that's grown, one that isn't, a few hatchlings and some that are
// missing.
type SomeId = Int where 4 <= it <= 8

type Step =
  | breed(SomeId, SomeId)
  | tend(SomeId, Care)
  | plan(SomeId, Routine)
  | grow(SomeId, u8)
  | finish(SomeId)
  | release(SomeId)

type Steps = List<Step> where it.size <= 24

// The days that a snail has had, and those that it has still to have.
data Life { past: List<Care>, future: List<Care> }

fn Life.pass(edit self, days: Int) {
  for _ in 0..min(days, @future.size) { @past.push(@future.remove(0)) }
}

fn Life.plan(edit self, routine: Routine) -> Int {
  var day: Int = routine.first, planned = 0
  while day <= routine.last {
    if day > @past.size {
      @future[day - @past.size - 1] = routine.care
      planned += 1
    }

    day += routine.interval
  }

  planned
}

test "a tank agrees with plain lists of care, and is read back after every step" (
  steps: Steps,
  seed: u8,
) {
  var tank = Tank(), rng = random.new(seed)
  var lives: List<Life?> = tank.snails.map(snail => some(life_of(snail)))
  for step in steps {
    match step {
      :breed(mother_id, father_id) => {
        egg = tank.lay_clutch(mother_id, father_id, rng.below(1000))[5]
        expect tank.hatch(egg) == lives.size
        lives.push(Life { past: [], future: List.filled(360, Care.graze) })
      }
      :tend(id, care) => {
        tank.care_for(id, care)
        if id < lives.size and edit lives[id] is some(life) and life.past.size < 360 {
          life.future[0] = care
          life.pass(1)
        }
      }
      :plan(id, routine) => {
        if id < lives.size and edit lives[id] is some(life) {
          expect tank.plan(id, routine) == life.plan(routine)
        } else {
          expect tank.plan(id, routine) fails Refusal.gone_before_plan
        }
      }
      :grow(id, days) => {
        tank.follow(id, days)
        if id < lives.size and edit lives[id] is some(life) { life.pass(days) }
      }
      :finish(id) => {
        tank.follow(id, 360)
        if id < lives.size and edit lives[id] is some(life) { life.pass(360) }
      }
      :release(id) => {
        tank.release(id)
        if 6 <= id < lives.size { lives[id] = none }
      }
    }

    expect List.filled_by(lives.size, id => tank.get(id).map(life_of)) == lives
    expect json.try_decode<Tank>(json.encode(tank)) == tank
  }
}

fn life_of(snail: Snail) -> Life {
  diary = snail.diary
  Life {
    past: List.filled_by(diary.age, past => diary.care_on(past + 1)),
    future: List.filled_by(360 - diary.age, ahead => diary.care_due(diary.age + ahead + 1)),
  }
}

test "a plan that's changed back still leaves the tank with progress that it never had" {
  var tank = Tank(), seen = Set.of([Tank().progress()])
  for care in [Care.fast, Care.graze, Care.fast] {
    expect tank.plan(5, Routine { care }) == 210
    seen.add(tank.progress())
  }

  expect seen.size == 4
}

test "an undo is counted as a change of plan, unless it changes nothing or its snail has gone" {
  var tank = Tank()
  _ = tank.plan(5, Routine { care: :fast })
  change = Change { before: Tank().newest().diary, after: tank.newest().diary }
  expect tank.undo(99, change) fails Refusal.gone_before_plan
  expect [tank.undo(5, change), tank.undo(5, change)] == [210, 0]
  expect tank.snails == Tank().snails and tank.plan_changes == 2
}

test "a tank reads back as it was saved" {
  var tank = Tank()
  _ = tank.hatch(egg_of(tank, 2, 3))
  expect json.try_decode<Tank>(json.encode(tank)) == tank
}

// The first release saved this. Snail 7 is a child of 1 and of 6, which has been released, and
// snail 8 is a child of 3 and 7.
const first_release: [u8] = embed "golden/first_release.json"

// The cells were counted by a separate program, written from README.md.
test "a tank that the first release saved is still read, and prints the same shells" {
  tank = json.decode<Tank>(first_release.utf8_lossy())
  expect tank.snails.map(snail => snail.rule().number()) == [30, 170, 178, 73, 90, 126, 10, 11]
  expect tank.snails.map(snail => snail.shell().rows.sum(row => row.count(is_on => is_on)))
    == [12283, 7220, 12395, 10059, 9678, 3271, 1668, 9]
  expect json.encode(tank)
    == first_release.utf8_lossy()
      .replace("\n", "")
      .replace("]}}", `],"plan":[]}}`)
      .replace(`"next_id":9`, `"next_id":9,"plan_changes":0`)
}

fn is_read_after(tamper: fn(edit SavedTank)) -> Bool {
  var saved = json.decode<SavedTank>(first_release.utf8_lossy())
  tamper(edit saved)
  json.try_decode<Tank>(json.encode(saved)) is not none
}

test "a saved tank needs a grown pair that can't be released" {
  expect is_read_after((edit saved) => saved.snails.truncate(2))
  expect not is_read_after((edit saved) => saved.snails.truncate(1))
  expect not is_read_after((edit saved) => saved.snails.clear())
  expect not is_read_after((edit saved) => saved.snails.retain(snail => snail.id is 0 | 5))
  expect not is_read_after((edit saved) => saved.snails.retain(snail => snail.id is 0 | 7))
}

test "a saved tank can't give an id twice, now or later, or have them out of order" {
  expect is_read_after((edit saved) => saved.next_id = 20)
  expect not is_read_after((edit saved) => saved.snails[5].id = 4)
  expect not is_read_after((edit saved) => saved.snails[5].id = 0)
  expect not is_read_after((edit saved) => saved.next_id = 8)
  expect not is_read_after((edit saved) => saved.snails.swap(6, 7))
}

// Whether the tank is read once its newest snail names these parents, and has this genome.
fn is_read_with(mother: Size, father: Size, genome: Genome) -> Bool {
  is_read_after((edit saved) => {
    saved.snails[7].egg.parents = Parents { mother, father }
    saved.snails[7].egg.genome = genome
  })
}

test "a saved snail has to record the tables of the parents that it names" {
  expect is_read_with(0, 4, genome_from(30, 90))
  expect not is_read_with(0, 4, genome_from(110, 110))
  expect not is_read_with(0, 4, genome_from(110, 90))
  expect not is_read_with(0, 4, genome_from(30, 110))
  expect not is_read_with(0, 4, genome_from(90, 30))
}

test "when one parent has been released, the other is still checked" {
  expect is_read_with(6, 4, genome_from(26, 90))
  expect not is_read_with(6, 4, genome_from(26, 110))
}

test "a saved snail can't descend from itself, or from one that hasn't hatched" {
  expect not is_read_with(8, 4, genome_from(110, 90))
  expect not is_read_with(0, 9, genome_from(30, 110))
}

test "a saved generation can't be so high that a child's would overflow" {
  at = each(0, 6)
  expect not is_read_after((edit saved) => saved.snails[at].egg.generation = 1 << 56)
}
