// The page draws the desk's panel once, and every panel again in its small picture. They're all in
// one document, so each copy of the artwork needs ids of its own.
pub type ArtworkCopy = desk | small_picture(at: Int)

// It goes in each of the copy's ids.
pub fn ArtworkCopy.number(self) -> Int {
  match self {
    :desk => 0
    :small_picture(at) => at + 1
  }
}

pub fn ArtworkCopy.id(self) -> HtmlName { "artwork-{@number()}" }
