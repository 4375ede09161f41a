// The quantities that the service deals in. Each range is tested where a request is read.

pub type Name = Text where 1 <= it.char_count() <= 100

pub type CubicMetres = Decimal(2)
pub type Volume = CubicMetres where 0 <= it <= 20_000
pub type LoadSize = CubicMetres where 0.01 <= it <= 100

// How fast a site pours, in cubic metres an hour.
pub type Rate = CubicMetres where 1 <= it <= 1000

pub type Money = Decimal(2)
pub type Price = Money where 0 <= it <= 10_000_000

pub type Minutes = Int where 0 <= it <= 1440
