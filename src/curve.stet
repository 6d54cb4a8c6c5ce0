// The points of a thermogram. They're exact decimals, so comparing two never depends on rounding.

pub type Degrees = Decimal(4)
pub type Celsius = Degrees where -273.15 <= it <= 5_000

pub type Flow = Decimal(9)
pub type WattsPerGram = Flow where -1_000_000 <= it <= 1_000_000

pub data Point { temperature: Celsius, flow: WattsPerGram }
