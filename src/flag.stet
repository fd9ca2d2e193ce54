// A query parameter that turns something on or off. A Bool would also take other spellings, such
// as 1.
pub data Flag { is_on: Bool }

pub const on = Flag { is_on: true }
pub const off = Flag { is_on: false }

pub Flag is Shown, FromText {
  misfit = "must be true or false"

  fn text(self) -> Text { "{@is_on}" }

  fn read(text: Str) -> Flag? {
    match text {
      "true" => on
      "false" => off
      else => none
    }
  }
}
