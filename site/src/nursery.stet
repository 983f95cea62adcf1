// The pair that's being crossed, and their eggs.
import ./keeper

var mother_id = 0
var father_id = 4
var seed = new_seed()

live parents = keeper.tank.pair(@mother_id, @father_id)
pub live mother = @parents.0
pub live father = @parents.1

// The eggs are derived from the parents, so they can never be those of another pair.
pub live clutch = keeper.tank.lay_clutch(@mother_id, @father_id, @seed)

fn new_seed() -> Int { Random.below(1 << 30) }

pub fn lay_again() { @seed = new_seed() }

// A snail can't be both parents, so choosing the other parent swaps the two.
pub fn choose_mother(id: Int) {
  pair(id, if id == @father.id { @mother.id } else { @father.id })
}

pub fn choose_father(id: Int) {
  pair(if id == @mother.id { @father.id } else { @mother.id }, id)
}

fn pair(mother_id: Int, father_id: Int) {
  if (mother_id, father_id) == (@mother.id, @father.id) { return }
  (@mother_id, @father_id) = (mother_id, father_id)
  lay_again()
}
