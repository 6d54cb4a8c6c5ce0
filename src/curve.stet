// The points of a thermogram. They're exact decimals, so comparing two never depends on rounding.

pub type Degrees = Decimal(4)
pub type Celsius = Degrees where -273.15 <= it <= 5_000

pub type Flow = Decimal(9)
pub type WattsPerGram = Flow where -1_000_000 <= it <= 1_000_000

// What one unit of an export's last digit is worth, in W/g.
pub type LastDigit = F64 where it >= 0.0

pub data Point { temperature: Celsius, flow: WattsPerGram }
