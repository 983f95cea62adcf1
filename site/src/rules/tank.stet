// All the snails that someone has. This is what the page saves.
import json { Json }
import ./care { Care }
import ./diary { Diary, Routine }
import ./snail { Egg, Snail }
import ./wild

// An id is never used again, even after its snail has been released.
pub type Tank { pub readonly snails: List<Snail>, next_id: Size }
  claim every snail in @snails { snail.id < @next_id }
  // The snails are in the order that they hatched, so no two share an id.
  claim every at in 1..@snails.size { @snails[at - 1].id < @snails[at].id }
  // There's always a pair to cross.
  claim @snails.size >= 2 and every at in 0..2 { @snails[at].is_wild() and @snails[at].is_grown() }

pub Tank is Json

pub fn Tank.new() -> Tank {
  snails = wild.snails()
  Tank { next_id: snails.size, snails }
}

// The type's claim compares only neighbors, since it's tested each time that a tank is read.
pub proof fn ids_rise(tank: Tank) {
  claim every later, snail in tank.snails {
    every earlier in 0..later { tank.snails[earlier].id < snail.id }
  }
}

pub fn Tank.get(self, id: Int) -> Snail? {
  claim if result is some(found) { found.id == id and @snails.has(found) }
  claim every snail in @snails {
    if snail.id == id { result == snail }
  }

  proof ids_rise(self)
  @snails.first_where(snail => snail.id == id)
}

pub fn Tank.newest(self) -> Snail { @snails[@snails.size - 1] }

// The mother and father to cross. If one that's asked for has been released, or isn't grown, a
// wild snail stands in.
pub fn Tank.pair(self, mother_id: Int, father_id: Int) -> (Snail, Snail) {
  claim never panics
  claim @snails.has(result.0) and @snails.has(result.1)
  claim result.0.is_grown() and result.1.is_grown() and result.0.id != result.1.id
  claim every snail in @snails {
    if snail.is_grown() and mother_id != father_id {
      (snail.id != mother_id or result.0 == snail) and (snail.id != father_id or result.1 == snail)
    }
  }

  mother = @adult(mother_id, other_than: father_id)
  father = @adult(father_id, other_than: mother.id)
  (mother, father)
}

fn Tank.adult(self, id: Int, other_than: Int) -> Snail {
  if id != other_than and @get(id) is some(snail) and snail.is_grown() { return snail }
  @snails[if @snails[0].id == other_than { 1 } else { 0 }]
}

// Returns the hatchling's id.
pub fn Tank.hatch(edit self, egg: Egg) -> Size {
  claim every snail in old @snails { snail.id != result }
  claim @newest().id == result and @newest().egg == egg and @newest().diary.age == 0

  id = @next_id
  @next_id += 1
  @snails.push(Snail { id, egg, diary: Diary() })
  id
}

// Gives one snail one day of care.
pub fn Tank.care_for(edit self, id: Int, care: Care) {
  at = @snails.find_where(snail => snail.id == id) else return
  @snails[at].diary.add(care)
}

pub fn Tank.follow(edit self, id: Int, routine: Routine, days: Int) {
  at = @snails.find_where(snail => snail.id == id) else return
  @snails[at].diary.follow(routine, days)
}

// The wild snails stay, so that there's always a pair to cross.
pub fn Tank.release(edit self, id: Int) {
  @snails.retain(snail => snail.id != id or snail.is_wild())
}
