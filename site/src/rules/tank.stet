// All the snails that someone has. This is what the page saves.
import json { Json }
import ./care { Care }
import ./diary { Diary, Routine }
import ./snail { Egg, Snail }
import ./wild

// An id is never used again, even after its snail has been released.
pub type Tank { pub readonly snails: List<Snail>, next_id: Size }
  claim every snail in @snails { snail.id < @next_id }
  claim any snail in @snails { snail.is_wild() }

pub Tank is Json

pub fn Tank.new() -> Tank {
  snails = wild.snails()
  Tank { next_id: snails.size, snails }
}

pub fn Tank.get(self, id: Int) -> Snail? { @snails.first_where(snail => snail.id == id) }

pub fn Tank.newest(self) -> Snail { @snails[@snails.size - 1] }

// Returns the hatchling's id.
pub fn Tank.hatch(edit self, egg: Egg) -> Size {
  claim every snail in old @snails { snail.id != result }
  claim @newest().id == result and @newest().egg == egg and @newest().diary.age == 0

  id = @next_id
  @next_id += 1
  @snails.push(Snail { id, egg, diary: Diary() })
  id
}

// Gives one snail one day of care.
pub fn Tank.care_for(edit self, id: Int, care: Care) {
  at = @snails.find_where(snail => snail.id == id) else return
  @snails[at].diary.add(care)
}

pub fn Tank.follow(edit self, id: Int, routine: Routine, days: Int) {
  at = @snails.find_where(snail => snail.id == id) else return
  @snails[at].diary.follow(routine, days)
}

// The wild snails stay, so that there's always a pair to cross.
pub fn Tank.release(edit self, id: Int) {
  @snails.retain(snail => snail.id != id or snail.is_wild())
}
