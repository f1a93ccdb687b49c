// How a balloon is said, and how a pen's handling of the loop decides that.

// `letter_size` is the tallest that its capitals get, in pixels, when there's room to spare.
pub table Temper | label: Str | verb: Str  | letter_size: Int {
  whisper        | "Whisper"  | "whispers" | 17
  speech         | "Speak"    | "says"     | 21
  thought        | "Think"    | "thinks"   | 19
  shout          | "Shout"    | "shouts"   | 30
}

// Both measures are relative to the loop, so a phone and a wall screen read the same hand alike.
pub data Handling {
  // How far the pen went each second, where 1 is once round the loop.
  speed: F64,
  // How many whole turns the pen made in each lap, beyond the one that any loop needs.
  jaggedness: F64,
}

pub const brisk_speed = 0.55
pub const rough_jaggedness = 1.6

pub fn Handling.temper(self) -> Temper {
  temper_of(@speed >= brisk_speed, @jaggedness >= rough_jaggedness)
}

table temper_of(is_brisk: Bool, is_rough: Bool) -> Temper {
  false | false => :whisper
  true  | false => :speech
  false | true  => :thought
  true  | true  => :shout
}
