// How large the child wants the baby, as a percentage of the size that it would usually be.
import json { Json }

pub table BabySize | label: Str   | percent: Int {
  usual            | "Usual baby" | 100
  big              | "Big baby"   | 125
  tiny             | "Tiny baby"  | 75
}

pub BabySize is Json

pub table BabySize.next(self) -> BabySize {
  :usual => :big
  :big   => :tiny
  :tiny  => :usual
}

pub fn percent_of(scale: F64, percent: Int) -> F64 { scale * (F64(percent) / 100.0) }
