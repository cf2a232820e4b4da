// The names that Windows' file systems can't store, whatever else is in the folder.

pub type Flaw = forbidden_character | ends_in_dot | ends_in_space | device(Text)

const forbidden_characters = ascii_set(`"*:<>?|`)

pub fn flaw_in(name: Str) -> Flaw? {
  if name.bytes.find_in(forbidden_characters) is not none { return :forbidden_character }
  stem = name.cut('.').0
  if is_device(stem) { return :device(stem) }
  if name.ends_with(".") { return :ends_in_dot }
  if name.ends_with(" ") { :ends_in_space } else { none }
}

fn is_device(stem: Str) -> Bool {
  match stem.bytes {
    [_, _, _] => stem.lower_ascii() is "con" | "prn" | "aux" | "nul"
    [_, _, _, '1'..='9'] => stem.first_bytes(3).lower_ascii() is "com" | "lpt"
    else => false
  }
}
