// How large the child wants the baby, as a percentage of the size that it would usually be.
import json { Json }

// The usual baby's scale, where the grown-up's is 1.
pub const baby_scale = 0.4

pub table BabySize | label: Str   | percent: Int {
  usual            | "Usual baby" | 100
  big              | "Big baby"   | 125
  tiny             | "Tiny baby"  | 75
}

pub BabySize is Json

pub table BabySize.next(self) -> BabySize {
  :usual => :big
  :big   => :tiny
  :tiny  => :usual
}

// A baby's scale is really from 0.15 to 0.5. These wider bounds are no rule of the page's. They
// only tell the prover that a scale is a number, and too large to be rounded to nothing.
pub fn is_workable(scale: F64) -> Bool { 0.1 <= scale <= 1.0 }

pub fn percent_of(scale: F64, percent: Int) -> F64 {
  require 0.2 <= scale <= 0.5 and 75 <= percent <= 125
  claim is_workable(result) and if percent <= 100 { result <= scale }
  claim if percent == 100 { result == scale }
  claim if percent == 125 { result == scale * 1.25 }
  claim if percent == 75 { result == scale * 0.75 }
  claim if percent >= 100 { scale <= result <= scale * 1.25 }

  scale * (F64(percent) / 100.0)
}
