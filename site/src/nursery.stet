// The pair that's being crossed, and each pair's eggs.
import ./keeper

var mother_id = 0
var father_id = 4

// A pair's eggs come from this window's first seed, until new ones are laid for that pair.
var first_seed = new_seed()
var later_seeds = Map<(Size, Size), Int>()

live parents = keeper.tank.pair(@mother_id, @father_id)
pub live mother = @parents.0
pub live father = @parents.1
live pair = (@mother.id, @father.id)
live seed = @later_seeds.get(@pair) else mixed(@first_seed, @mother.id, @father.id)

// The eggs are derived from the parents, so they can never be those of another pair.
pub live clutch = keeper.tank.lay_clutch(@mother_id, @father_id, @seed)

fn new_seed() -> Int { Random.below(1 << 30) }

// With one seed for all, every pair's eggs would begin with the same speckles.
fn mixed(seed: Int, mother_id: Int, father_id: Int) -> Int {
  (seed *% 1_000_003 +% mother_id) *% 1_000_003 +% father_id
}

pub fn lay_again() { @later_seeds[@pair] = new_seed() }

// A snail can't be both parents, so choosing the other parent swaps the two.
pub fn choose_mother(id: Int) {
  (@mother_id, @father_id) = (id, if id == @father.id { @mother.id } else { @father.id })
}

pub fn choose_father(id: Int) {
  (@mother_id, @father_id) = (if id == @mother.id { @father.id } else { @mother.id }, id)
}
