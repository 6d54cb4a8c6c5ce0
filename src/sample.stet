// What a chemist says about a run when they upload it, or correct it.

pub type SampleName = Text where 1 <= it.char_count() <= 200

pub type Quantity = Decimal(6)
pub type Milligrams = Quantity where 0.000001 <= it <= 1_000_000
pub type KelvinPerMinute = Quantity where 0.000001 <= it <= 1_000_000

pub data Sample { name: SampleName, mass: Milligrams, heating_rate: KelvinPerMinute }
