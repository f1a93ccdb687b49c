// The artwork's colors are attributes and not CSS, so that they go with it into a saved file.
pub const ink: Literal = "#2a2130"
pub const paper: Literal = "#fffdf6"
pub const trim: Literal = "#fbf0d9"
pub const leaf: Literal = "#6f9e62"
pub const dark_leaf: Literal = "#4f7f58"
