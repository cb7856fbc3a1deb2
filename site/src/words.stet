// Small pieces of wording.

pub fn capitalized(text: Str) -> Text { text.first_bytes(1).upper_ascii() + text[1..] }

pub fn in_kilos(kilos: Int) -> Text { "{kilos.with_commas()} kg" }

expect capitalized("left hip") == "Left hip" and in_kilos(1250) == "1,250 kg"
