// How a balloon is said, and how a pen's handling of the loop decides that.

// Capitals are `best_size` pixels tall if there's room. They give way as far as `least_size`, and
// then the balloon grows.
pub table Temper | label: Str | verb: Str  | best_size: Int | least_size: Int {
  whisper        | "Whisper"  | "whispers" | 17             | 15
  speech         | "Speak"    | "says"     | 21             | 16
  thought        | "Think"    | "thinks"   | 19             | 15
  shout          | "Shout"    | "shouts"   | 32             | 21
}

// Both measures are relative to the loop, so a phone and a wall screen read the same hand alike.
pub data Handling {
  // How far the pen went each second, where 1 is once round the loop.
  speed: F64,
  // How many whole turns the pen made in each lap, beyond the one that any loop needs.
  jaggedness: F64,
}

pub const brisk_speed = 0.55
pub const rough_jaggedness = 1.6

pub fn Handling.temper(self) -> Temper {
  temper_of(@speed >= brisk_speed, @jaggedness >= rough_jaggedness)
}

table temper_of(is_brisk: Bool, is_rough: Bool) -> Temper {
  false | false => :whisper
  true  | false => :speech
  false | true  => :thought
  true  | true  => :shout
}
