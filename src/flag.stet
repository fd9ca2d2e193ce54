// A query parameter that turns something on.

// A Bool would also take other spellings, such as 1.
pub type Flag = Text where it == "true" or it == "false", "must be true or false"
