import json { Json }
import sql { Row }
import ./units { Minutes, Name }

pub type Strength = Int where 1 <= it <= 1000
pub type AggregateSize = Int where 1 <= it <= 1000

// What a mix is like as concrete. Its working life runs from the moment that it's batched.
pub data Grade is Json, Row {
  strength_mpa: Strength,
  exposure_class: Name,
  slump_class: Name,
  aggregate_mm: AggregateSize,
  life_minutes: Minutes,
}

pub fn Grade.working_life(self) -> Duration { 1m * @life_minutes }

// Whether concrete of this grade may be poured where `ordered` was asked for.
pub fn Grade.can_replace(self, ordered: Grade) -> Bool {
  claim if self == ordered { result }
  claim if @strength_mpa < ordered.strength_mpa { not result }
  claim if @strength_mpa >= ordered.strength_mpa {
    result
      == (Grade { ..self, strength_mpa: ordered.strength_mpa, life_minutes: ordered.life_minutes }
        == ordered)
  }

  @strength_mpa >= ordered.strength_mpa
    and @exposure_class == ordered.exposure_class
    and @slump_class == ordered.slump_class
    and @aggregate_mm == ordered.aggregate_mm
}
