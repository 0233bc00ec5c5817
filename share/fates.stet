// The four ways that an egg can be counted.
pub const max_eggs = 100

pub type EggCount = Int where 1 <= it <= max_eggs, "Enter a number from 1 to 100."

pub type Fate = developing | infertile | lost | hatched

pub table Fate.label(self) -> Str {
  :developing => "Developing"
  :infertile  => "Infertile"
  :lost       => "Lost"
  :hatched    => "Hatched"
}

// A check is a look at every egg that's still developing.
pub type CheckKind = candling | hatch

pub table CheckKind.label(self) -> Str {
  :candling => "Candling"
  :hatch    => "Hatch"
}

pub fn CheckKind.can_find(self, fate: Fate) -> Bool { self is :hatch or fate is not :hatched }

pub data Tally { developing: Size, infertile: Size, lost: Size, hatched: Size }

pub fn Tally.new(fates: [Fate]) -> Tally {
  // Every egg is counted once.
  claim result.developing + result.infertile + result.lost + result.hatched == fates.size
  claim every wanted: Fate { result.count(wanted) == fates.count(fate => fate == wanted) }

  Tally {
    developing: fates.count(fate => fate == :developing),
    infertile: fates.count(fate => fate == :infertile),
    lost: fates.count(fate => fate == :lost),
    hatched: fates.count(fate => fate == :hatched),
  }
}

pub fn Tally.count(self, fate: Fate) -> Size {
  match fate {
    :developing => @developing
    :infertile => @infertile
    :lost => @lost
    :hatched => @hatched
  }
}

expect Tally([:lost, :hatched, :lost, :developing, :lost, :hatched])
  == Tally { developing: 1, infertile: 0, lost: 3, hatched: 2 }
