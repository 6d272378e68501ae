// How large the child wants the baby, as a percentage of the size that it would usually be.
import json { Json }

pub table BabySize | label: Str   | percent: Int {
  usual            | "Usual baby" | 100
  big              | "Big baby"   | 125
  tiny             | "Tiny baby"  | 75
}

pub BabySize is Json

pub table BabySize.next(self) -> BabySize {
  :usual => :big
  :big   => :tiny
  :tiny  => :usual
}

pub fn percent_of(scale: F64, percent: Int) -> F64 {
  require 0.2 <= scale <= 0.5 and 75 <= percent <= 125
  claim 0.1 <= result <= 1.0 and if percent <= 100 { result <= scale }
  claim if percent == 100 { result == scale }
  claim if percent == 125 { result == scale * 1.25 }
  claim if percent == 75 { result == scale * 0.75 }
  claim if percent >= 100 { scale <= result <= scale * 1.25 }

  scale * (F64(percent) / 100.0)
}
