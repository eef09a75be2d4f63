// The invented stations. Each has its own initial, so that color is never the only way to tell them
// apart.
import ./tuning { Percent }

pub table Broadcast | title: Str | program: Str {
  beacon            | "Beacon"   | "Forecast for Imaginary Seas"
  moth              | "Moth"     | "The Lamplight Hour"
  waltz             | "Waltz"    | "Live from the Empty Ballroom"
  luna              | "Luna"     | "Traffic on the Moon"
  kettle            | "Kettle"   | "Waiting for the Boil"
  sleeper           | "Sleeper"  | "Aboard the Night Train"
  fathom            | "Fathom"   | "Requests from the Deep"
  derby             | "Derby"    | "The Garden Wall Stakes"
}

pub fn Broadcast.initial(self) -> Str { @title.first_bytes(1) }

// What's said on the air, round and round.
pub fn Broadcast.script(self) -> List<Text> {
  match self {
    :beacon => [
      "Dogger, Fidget, Outer Biscuit: fog, becoming thoughtful later.",
      "A gale has been found near the pier. Would its owner please collect it.",
      "Visibility is good, though there is nothing much to see.",
    ]
    :moth => [
      "Tonight we ask: is it the moon, or is it the porch light again?",
      "A listener writes to say that she has eaten a very good cardigan.",
      "We will be going round this subject several more times.",
    ]
    :waltz => [
      "That was the Dust Sheet Waltz, for whoever left the window open.",
      "The chandelier has asked for something slower.",
      "Take your partners, or failing that, a chair.",
    ]
    :luna => [
      "The Sea of Tranquility is clear in both directions, as usual.",
      "Expect delays at Tycho, where somebody has parked a flag.",
      "The far side is closed tonight for dusting.",
    ]
    :kettle => [
      "You join us in the ninth minute, and I believe I heard a bubble.",
      "Our experts remind you that watching it does not help.",
      "There goes the whistle! Extraordinary scenes in the kitchen.",
    ]
    :sleeper => [
      "We are now passing Little Yawning, and will not be waking it.",
      "The dream in coach four belongs in coach six. We apologize.",
      "This train calls at Midnight, Small Hours and Breakfast.",
    ]
    :fathom => [
      "This one is for Mabel, from a whale who is nine hundred miles off.",
      "The next song lasts until Thursday, so make yourselves comfortable.",
      "A reminder that the light up ahead may be a fish.",
    ]
    :derby => [
      "And they are off! They will still be off when we come back tomorrow.",
      "Gentleman Slim leads by a feeler as they approach the lettuce.",
      "The favorite has gone indoors, and the stewards are knocking.",
    ]
  }
}

// Swaps letters for specks of static. Each letter has its own threshold, so one that has come
// through stays as the signal gets clearer.
pub fn garbled(line: Str, clarity: Percent) -> Text {
  specks = ['·', ':', '~', '\'', '.']
  var heard = "", place = 0
  for letter in line.chars {
    threshold = (place * place * 7 + place * 37 + 50) % 100
    heard.push_char(
      if letter == ' ' or threshold < clarity { letter } else { specks[place * 3 % 5] }
    )
    place += 1
  }

  heard
}
