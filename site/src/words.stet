// Small pieces of wording.
import ./rules/lineup { Grower }

pub fn capitalized(text: Str) -> Text { text.first_bytes(1).upper_ascii() + text[1..] }

pub fn in_kilos(kilos: Int) -> Text { "{kilos.with_commas()} kg" }

pub fn who_won(winners: [Grower]) -> Text {
  names = winners.map(winner => Text(winner.mention()))
  last = names.size - 1
  all = if last == 0 { names[0] } else { "{names[..last].join(", ")} and {names[last]}" }
  "{capitalized(all)} won."
}

expect who_won([:player, :rival(:ivan), :rival(:colonel)]) == "You, Ivan and the Colonel won."
expect capitalized("left hip") == "Left hip" and in_kilos(1250) == "1,250 kg"
