// The units that callers measure in, and the two ways along the canal.

// A billion is far beyond any real canal, and small enough that the product of two inputs can't
// overflow. hosts/go/numbers.go quotes these ranges in its errors.

// A length of time, or a time counted from the caller's own zero, such as midnight.
pub type Seconds = Int where 0 <= it <= 1_000_000_000
pub type Milliseconds = Int where 0 <= it <= 1_000_000_000

// A length, or a place measured along the canal.
pub type Meters = Int where 0 <= it <= 1_000_000_000
pub type Centimeters = Int where 0 <= it <= 1_000_000_000

// Centimeters above the level that bridges are measured from.
pub type WaterHeight = Int where -1_000_000_000 <= it <= 1_000_000_000

// Centimeters a second.
pub type Speed = Int where 1 <= it <= 1_000_000_000
pub type WalkSpeed = Int where 0 <= it <= 1_000_000_000

pub type Count = Int where 0 <= it <= 1_000_000_000

// Boats are placed to the centimeter, so a second's travel is a whole number.
pub fn centimeters(length: Meters) -> Int { length * 100 }

// Outbound is from the first pier toward the last.
pub type Heading = outbound | inbound

pub fn Heading.opposite(self) -> Heading {
  if self is :outbound { :inbound } else { :outbound }
}

// What to add to a pier's index to get the next one's.
pub fn Heading.step(self) -> Int {
  if self is :outbound { 1 } else { -1 }
}

// How far `to` lies ahead of `from`. It's negative if `to` is behind.
pub fn Heading.distance(self, from: Int, to: Int) -> Int {
  if self is :outbound { to - from } else { from - to }
}
