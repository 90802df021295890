const code_bytes = ascii_set("abcdefghijklmnopqrstuvwxyz0123456789-")

// The bureau's name for a district, a crop, a season, a group or a village. It has one spelling, so
// that "Okara" and "okara " can't become two districts.
pub type Code = Text
  where 1 <= it.size <= 40 and it.bytes.all(byte => code_bytes.has(byte)),
    "must be 1 to 40 lower-case letters, digits or hyphens"

expect Code.of("rabi-2026-27") is not none
expect Code.of(each("", "Okara", "okara ", "chak/12")) is none
