// The invented stations. Each has its own initial, so that color is never the only way to tell them
// apart.

pub table Broadcast | title: Str | program: Str {
  beacon            | "Beacon"   | "Forecast for Imaginary Seas"
  moth              | "Moth"     | "The Lamplight Hour"
  waltz             | "Waltz"    | "Live from the Empty Ballroom"
  luna              | "Luna"     | "Traffic on the Moon"
  kettle            | "Kettle"   | "Waiting for the Boil"
  sleeper           | "Sleeper"  | "Aboard the Night Train"
  fathom            | "Fathom"   | "Requests from the Deep"
  derby             | "Derby"    | "The Garden Wall Stakes"
}

pub fn Broadcast.initial(self) -> Str { @title.first_bytes(1) }
