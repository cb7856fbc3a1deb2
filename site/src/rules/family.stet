// Everyone who can be called to the rope, in the order that they come. Strength is in kilos,
// and the mention is a name as it's written in the middle of a sentence.

pub table Helper | mention: Str       | strength: Int | is_pet: Bool | remark: Str {
  grandpa        | "Grandpa"          | 90            | false        | "Stand back. I've pulled a turnip before."
  grandma        | "Grandma"          | 70            | false        | "Bend your knees, you old goat."
  masha          | "little Masha"     | 45            | false        | "I'm very strong for seven."
  dog            | "Button the dog"   | 40            | true         | "Woof!"
  cat            | "Soot the cat"     | 20            | true         | "Mrrp."
  mouse          | "the mouse"        | 5             | true         | "Squeak!"
  uncle          | "Uncle Boris"      | 130           | false        | "I only came for lunch."
  aunt           | "Aunt Olga"        | 110           | false        | "Nobody tell me that it's soup again."
  goat           | "Nettle the goat"  | 60            | true         | "Meh-eh-eh."
  pasha          | "Pasha"            | 55            | false        | "Has anyone tried a spade?"
  hen            | "Duchess the hen"  | 15            | true         | "Bok?"
  pig            | "Dumpling the pig" | 100           | true         | "Oink."
  great_granny   | "Great-granny"     | 220           | false        | "In my day they were bigger."
  donkey         | "Mayor the donkey" | 240           | true         | "Hee-haw!"
  cousin         | "a distant cousin" | 200           | false        | "Are we related? I was just passing."
}

// The household runs out, but there's always another cousin.
pub fn helper_at(position: Int) -> Helper { Helper.all.get(position) else :cousin }
