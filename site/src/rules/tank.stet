// All the snails that someone has. This is what the page saves.
import json { Json }
import random
import ./care { Care }
import ./diary { Change, Diary, Routine }
import ./refusal { Refusal }
import ./register { are_in_order, has_true_pedigrees, has_wild_pair }
import ./row { Entry }
import ./snail { Egg, Snail, growing_keeps_rows, keeping_plan_prints_forecast, lay_egg }
import ./wild

const clutch_size = 6

// An id is never used again, even after its snail has been released.
pub type Tank { pub readonly snails: List<Snail>, next_id: Size, plan_changes: Size = 0 }
  claim every snail in @snails { snail.id < @next_id }
  claim are_in_order(@snails)
  claim has_wild_pair(@snails)
  claim has_true_pedigrees(@snails)
  // Nothing changes a snail's egg or a day that has passed, or brings back an old id.
  claim every method { @continues(old self) }
  // Only a release takes a snail away.
  claim every method except [release] {
    @snails.size >= old @snails.size and every at, was in old @snails { @snails[at].id == was.id }
  }
  // Only planning, undoing it and care by hand change what's due on any day.
  claim every method except [plan, undo, care_for] { @keeps_plans(old self) }
  // A tank never changes without making progress, so its progress tells it from every earlier one.
  claim every method {
    identical(self, old self) or @progress() > (old self).progress()
  }

pub Tank is Json

// A tank as it's saved, which may have been changed by hand since.
pub data SavedTank is Json { snails: List<Snail>, next_id: Size, plan_changes: Size = 0 }

pub Tank is StandIn {
  fn stand_in(self) -> SavedTank {
    SavedTank { snails: @snails, next_id: @next_id, plan_changes: @plan_changes }
  }

  fn from_stand_in(take saved: SavedTank) -> Tank? {
    SavedTank { snails, next_id, plan_changes } = take saved
    if snails.any(snail => snail.id >= next_id) or not register.is_sound(snails) { return none }
    Tank { snails, next_id, plan_changes }
  }
}

// Whether each snail is one from the earlier tank, perhaps older, or has an id that's new since.
pub spec fn Tank.continues(self, earlier: Tank) -> Bool {
  @next_id >= earlier.next_id and every snail in @snails {
    snail.id >= earlier.next_id or any was in earlier.snails { snail.continues(was) }
  }
}

pub spec fn Tank.keeps_plans(self, earlier: Tank) -> Bool {
  every snail in @snails {
    every was in earlier.snails { was.id != snail.id or snail.diary.keeps_plan(was.diary) }
  }
}

// How far a tank has got. `days` are those of the snails that are still here, so a release lowers
// them, and they have to be compared after `released`.
pub data Progress { hatched: Int, released: Int, days: Int, plan_changes: Int }

pub Progress is Ordered

pub fn Tank.progress(self) -> Progress {
  Progress {
    hatched: @next_id,
    released: Int(@next_id) - @snails.size,
    days: @snails.sum(snail => Int(snail.diary.age)),
    plan_changes: @plan_changes,
  }
}

pub fn Tank.new() -> Tank {
  snails = wild.snails()
  Tank { next_id: snails.size, snails }
}

pub fn Tank.get(self, id: Int) -> Snail? {
  claim if result is some(found) { found.id == id and @snails.has(found) }
  claim every snail in @snails {
    if snail.id == id { result == snail }
  }

  @snails.first_where(snail => snail.id == id)
}

pub fn Tank.newest(self) -> Snail { @snails[@snails.size - 1] }

// The mother and father to cross. If one that's asked for has been released, or isn't grown, a
// wild snail stands in.
pub fn Tank.pair(self, mother_id: Int, father_id: Int) -> (Snail, Snail) {
  claim never panics
  claim @snails.has(result.0) and @snails.has(result.1)
  claim result.0.is_grown() and result.1.is_grown() and result.0.id != result.1.id
  claim every snail in @snails {
    if snail.is_grown() and mother_id != father_id {
      (snail.id != mother_id or result.0 == snail) and (snail.id != father_id or result.1 == snail)
    }
  }

  mother = @adult(mother_id, other_than: father_id)
  father = @adult(father_id, other_than: mother.id)
  (mother, father)
}

fn Tank.adult(self, id: Int, other_than: Int) -> Snail {
  if id != other_than and @get(id) is some(snail) and snail.is_grown() { return snail }
  @snails[if @snails[0].id == other_than { 1 } else { 0 }]
}

// The eggs of the pair with these ids, each of which can hatch here while there are ids left.
pub fn Tank.lay_clutch(self, mother_id: Int, father_id: Int, seed: Int) -> List<Egg> {
  claim never panics
  spec parents = @pair(mother_id, father_id)
  claim result.size == 6
  claim every egg in result {
    egg.is_child_of(parents.0, parents.1) and @has_parents_of(egg)
  }

  (mother, father) = @pair(mother_id, father_id)
  var rng = random.new(seed), eggs = List<Egg>()
  for _ in 0..clutch_size { eggs.push(lay_egg(mother, father, edit rng)) }
  eggs
}

fn Tank.has_parents_of(self, egg: Egg) -> Bool {
  claim result == any mother in @snails {
    any father in @snails { egg.is_child_of(mother, father) }
  }

  parents = egg.parents else return false
  mother = @get(parents.mother) else return false
  father = @get(parents.father) else return false
  egg.is_child_of(mother, father)
}

// Nobody could hatch this many, but a save that was edited by hand can say that they have.
fn Tank.is_out_of_ids(self) -> Bool {
  claim result == (@next_id == 1 << 56)

  Size.of(Int(@next_id) + 1) is none
}

// Returns the hatchling's id. It fails if there's no id left, or if the egg isn't from two snails
// that are in the tank.
pub fn Tank.hatch(edit self, egg: Egg) -> Size {
  claim never panics
  claim succeeds == ((old self).has_parents_of(egg) and not (old self).is_out_of_ids())
  claim if fails { identical(self, old self) }
  claim if fails refusal {
    refusal == if (old self).is_out_of_ids() { :out_of_ids } else { :parent_gone }
  }

  claim if succeeds { identical(@snails, old @snails + [@newest()]) }
  claim if succeeds {
    every snail in old @snails { snail.id != result }
  }

  claim if succeeds {
    @newest().id == result
      and @newest().egg == egg
      and @newest().diary.age == 0
      and every day in 1..=360 { @newest().diary.care_due(day) == :graze }
  }

  if @is_out_of_ids() { fail Refusal.out_of_ids }
  if not @has_parents_of(egg) { fail Refusal.parent_gone }
  id = @next_id
  @next_id += 1
  @snails.push(Snail { id, egg, diary: Diary() })
  id
}

spec fn are_others_untouched(before: [Snail], after: [Snail], id: Int) -> Bool {
  after.size == before.size
    and every at, was in before { was.id == id or identical(after[at], was) }
}

// Fails unless the snail is here, and has days still to come.
pub fn Tank.check_can_grow(self, id: Int) {
  claim never panics
  claim succeeds == any snail in @snails { snail.id == id and snail.diary.age < 360 }

  snail = @get(id) else fail Refusal.gone_before_care
  if snail.is_grown() { fail Refusal.already_grown }
}

// Gives one snail one day of care, in place of what was planned for that day alone.
pub fn Tank.care_for(edit self, id: Int, care: Care) {
  claim never panics
  claim are_others_untouched(old @snails, @snails, id)
  claim every at, was in old @snails {
    if was.id == id and was.diary.age < 360 {
      @snails[at].diary.age == was.diary.age + 1
        and @snails[at].diary.care_on(was.diary.age + 1) == care
        and every day in was.diary.age + 2..=360 {
          @snails[at].diary.care_due(day) == was.diary.care_due(day)
        }
    }
  }

  at = @snails.find_where(snail => snail.id == id) else return
  @snails[at].diary.add(care)
}

// Grows one snail by its plan.
pub fn Tank.follow(edit self, id: Int, days: Int) {
  claim never panics
  claim are_others_untouched(old @snails, @snails, id)
  claim every at, was in old @snails {
    if was.id == id {
      diary = @snails[at].diary
      diary.age == (was.diary.age + days).clamp(was.diary.age, 360)
        and every day in was.diary.age + 1..=diary.age {
          diary.care_on(day) == was.diary.care_due(day)
        }
    }
  }

  at = @snails.find_where(snail => snail.id == id) else return
  @snails[at].diary.follow(days)
}

// Returns how many days it planned. It fails if the snail has gone, or if a save that was edited
// by hand leaves no room to count another change.
pub fn Tank.plan(edit self, id: Int, routine: Routine) -> Int {
  claim never panics
  claim fails == ((old self).get(id) is none or old @plan_changes == 1 << 56)
  claim if fails or result == 0 { identical(self, old self) }
  claim are_others_untouched(old @snails, @snails, id)
  claim every at, was in old @snails {
    if was.id == id and succeeds {
      @snails[at].diary.adds_routine(was.diary, routine)
        and result == range_list(was.diary.age + 1, 361).count(day => routine.falls_on(day))
    }
  }

  change_plan(edit @snails, edit @plan_changes, id, diary => diary.plan_routine(routine))
}

// Returns how many days it gave different care. It fails just when a plan would.
pub fn Tank.undo(edit self, id: Int, change: Change) -> Int {
  claim never panics
  claim fails == ((old self).get(id) is none or old @plan_changes == 1 << 56)
  claim if fails or result == 0 { identical(self, old self) }
  claim are_others_untouched(old @snails, @snails, id)
  claim every at, was in old @snails {
    if was.id == id and succeeds {
      diary = @snails[at].diary
      diary.takes_back(was.diary, change)
        and result == range_list(diary.age + 1, 361)
          .count(day => diary.care_due(day) != was.diary.care_due(day))
    }
  }

  change_plan(edit @snails, edit @plan_changes, id, diary => diary.undo(change))
}

// Revises one snail's plan, and counts that as a change if `revise` says that it reached any days.
// It takes a tank's fields, since a method would have to keep the tank's claims for any `revise`.
fn change_plan(
  edit snails: List<Snail>,
  edit plan_changes: Size,
  id: Int,
  revise: fn(edit Diary) -> Int,
) -> Int {
  at = snails.find_where(snail => snail.id == id) else fail Refusal.gone_before_plan
  one_more = Size.of(Int(plan_changes) + 1) else fail Refusal.out_of_changes
  days = revise(edit snails[at].diary)
  if days > 0 { plan_changes = one_more }
  days
}

// The wild snails stay, so that there's always a pair to cross.
pub fn Tank.release(edit self, id: Int) {
  claim never panics
  claim every was in old @snails {
    @snails.has(was) == (was.id != id or was.egg.parents is none)
  }

  claim every snail in @snails { (old @snails).has(snail) }

  @snails.retain(snail => snail.id != id or snail.is_wild())
}

// The check on reading never turns away a tank that the page saved.
pub proof fn saved_tank_is_accepted(tank: Tank) {
  claim Tank.from_stand_in(tank.stand_in()) == tank
}

// No entry is credited to a parent that lacks it, or called a mutation when a parent has it.
pub proof fn entries_are_inherited(tank: Tank, child: Snail, parent: Snail, entry: Entry) {
  require tank.snails.has(child) and tank.snails.has(parent)

  spec origin = child.egg.genome.origins[entry]
  spec is_shared = child.egg.genome.rule.entries[entry] == parent.egg.genome.rule.entries[entry]
  spec is_mother = child.egg.parents?.mother == parent.id
  spec is_father = child.egg.parents?.father == parent.id
  claim if (is_mother and origin == :mother) or (is_father and origin == :father) { is_shared }
  claim if (is_mother or is_father) and origin == :mutation { not is_shared }
}

// What holds over one action holds over any number of them.
pub proof fn continuing_carries_on(first: Tank, second: Tank, third: Tank) {
  require second.continues(first) and third.continues(second)
  claim third.continues(first)
}

pub proof fn no_row_is_repainted(earlier: Tank, later: Tank, was: Snail, now: Snail, day: Size) {
  require later.continues(earlier) and earlier.snails.has(was) and later.snails.has(now)
  require now.id == was.id and day <= was.diary.age
  claim day <= now.diary.age and now.shell().rows[day] == was.shell().rows[day]

  growing_keeps_rows(was, now, day)
}

// However many actions come between, so long as none plans for this snail or gives it care by hand.
pub proof fn forecast_comes_true(earlier: Tank, later: Tank, was: Snail, now: Snail, day: Size) {
  require later.continues(earlier) and earlier.snails.has(was) and later.snails.has(now)
  require now.id == was.id and now.diary.keeps_plan(was.diary) and day <= now.diary.age
  claim now.shell().rows[day] == was.forecast().shell().rows[day]

  keeping_plan_prints_forecast(was, now, day)
}
