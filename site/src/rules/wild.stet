// The snails that a new tank starts with.
import ./care { Care }
import ./diary { Age, Diary }
import ./genome { Genome }
import ./looks { Looks }
import ./row { Cell, Rule }
import ./snail { Egg, Snail }

table Wild  | rule: u8 | age: Age | looks: Looks {
  tents     | 30       | 360      | Looks { pigment: :chestnut, ground: :cream, form: :cone }
  bars      | 170      | 360      | Looks { pigment: :indigo, ground: :pearl, form: :turban }
  checks    | 178      | 360      | Looks { pigment: :ink, ground: :gold, form: :coil }
  lace      | 73       | 360      | Looks { pigment: :kelp, ground: :foam, form: :moon }
  gasket    | 90       | 360      | Looks { pigment: :plum, ground: :rose, form: :whelk }
  youngster | 126      | 150      | Looks { pigment: :coral, ground: :apricot, form: :moon }
}

table speckles(wild: Wild) -> List<Cell> {
  :bars   => [0, 1, 2, 3, 6, 18, 19, 20, 21, 24, 36, 37, 38, 39, 42, 54, 55, 56, 57, 60]
  :checks => [10, 31, 52]
  :gasket => [0, 1, 24, 25, 48, 49]
  else    => [36]
}

table care_on(wild: Wild, day: Int) -> Care {
  :tents     | 250 or 300 or 335 => :feast
  :checks    | 280 or 330        => :fast
  :youngster | 64 or 122         => :fast
  :youngster | 96                => :feast
  _          | _                 => :graze
}

// The entries come from each parent in turn, and each parent differs in one that it didn't give.
fn genome_of(number: u8) -> Genome {
  (mother, father) = (Rule.numbered(number ^ 0b1000), Rule.numbered(number ^ 0b0100))
  Genome(mother, father, [:mother, :father, :mother, :father, :mother, :father, :mother, :father])
}

fn snail_of(wild: Wild) -> Snail {
  claim result.id == Int(wild) and result.diary.age == wild.age
  claim result.is_wild() and result.egg.generation == 0

  var diary = Diary()
  for day in 1..=wild.age { diary.add(care_on(wild, day)) }
  egg = Egg { genome: genome_of(wild.rule), looks: wild.looks, speckles: speckles(wild) }
  Snail { id: Int(wild), egg, diary }
}

pub fn snails() -> List<Snail> {
  claim result.size == 6 and result[0].is_grown() and result[1].is_grown()
  claim every at, snail in result {
    snail.id == at and snail.is_wild() and snail.egg.generation == 0
  }

  Wild.all.map(snail_of)
}

expect snails().map(snail => snail.rule().number()) == [30, 170, 178, 73, 90, 126]
