// The discs in the lost box: how each one looks, and the qualities that its looks don't show.
import random { Rng }

pub const disc_count = 16

pub type DiscId = Int where 0 <= it < disc_count

pub table Plastic | title: Str  | color: Literal {
  cherry          | "Cherry"    | "#e5383b"
  coral           | "Coral"     | "#ff7f66"
  tangerine       | "Tangerine" | "#ff9124"
  lemon           | "Lemon"     | "#ffdd33"
  lime            | "Lime"      | "#b5e32c"
  mint            | "Mint"      | "#86ecc0"
  teal            | "Teal"      | "#14b8b0"
  sky             | "Sky"       | "#74ccff"
  cobalt          | "Cobalt"    | "#4a80ff"
  lilac           | "Lilac"     | "#c6a8ff"
  plum            | "Plum"      | "#ad5fd6"
  pink            | "Pink"      | "#ff66b8"
  blush           | "Blush"     | "#ffc4cf"
  pearl           | "Pearl"     | "#f7f3e8"
  smoke           | "Smoke"     | "#aab3bd"
  toffee          | "Toffee"    | "#d39a5c"
}

// What a disc's last owner drew on it, and where it turned up.
pub table Doodle | title: Str | story: Str {
  fish           | "Fish"     | "Raked out of the pond in April."
  bone           | "Bone"     | "Handed in by a dog, eventually."
  moon           | "Moon"     | "Left behind after a night round."
  ghost          | "Ghost"    | "Nobody saw who put it in the box."
  wren           | "Wren"     | "Came down with last year's nest."
  snail          | "Snail"    | "Spent a winter under the leaves."
  crown          | "Crown"    | "Said to have won something once."
  anchor         | "Anchor"   | "The phone number has washed off."
  heart          | "Heart"    | "One set of initials is scratched out."
  bolt           | "Bolt"     | "Blown out of an oak by a storm."
  rabbit         | "Rabbit"   | "Found halfway down a burrow."
  sun            | "Sun"      | "Baked all summer on a dashboard."
  clover         | "Clover"   | "Met the mower, and survived."
  rocket         | "Rocket"   | "Turned up two fields away."
  cat            | "Cat"      | "Has clearly been used as a dish."
  turtle         | "Turtle"   | "Has been lost here three times."
}

pub data Looks { plastic: Plastic, doodle: Doodle }

pub fn Looks.name(self) -> Text { "{@plastic.title} {@doodle.title}" }

pub data Qualities {
  // The speed, in meters a second, above which the disc turns and below which it fades.
  cruise: F64,
  // The share of its speed that it loses in each meter.
  drag: F64,
  // The least speed at which the air still carries it, so a low one makes for a long glide.
  stall: F64,
  // How quickly it banks when it's fast, and when it's slow. Positive is to the right.
  turn: F64,
  fade: F64,
}

pub data Disc { looks: Looks, qualities: Qualities }

// Every box has two discs from each of these molds. They run from a putter to a heavy driver.
const molds = [
  Qualities { cruise: 13.0, drag: 0.0200, stall: 11.0, turn: 0.14, fade: -0.45 },
  Qualities { cruise: 18.0, drag: 0.0185, stall: 13.0, turn: 0.22, fade: -0.85 },
  Qualities { cruise: 15.0, drag: 0.0150, stall: 11.5, turn: 0.18, fade: -0.45 },
  Qualities { cruise: 14.6, drag: 0.0140, stall: 11.5, turn: 0.37, fade: -1.15 },
  Qualities { cruise: 17.5, drag: 0.0120, stall: 13.0, turn: 0.42, fade: -0.95 },
  Qualities { cruise: 17.2, drag: 0.0115, stall: 12.5, turn: 0.60, fade: -1.50 },
  Qualities { cruise: 19.5, drag: 0.0095, stall: 14.0, turn: 0.80, fade: -1.50 },
  Qualities { cruise: 22.0, drag: 0.0100, stall: 15.0, turn: 0.60, fade: -1.10 },
]

// Looks and molds are shuffled apart, so a disc's looks say nothing of how it flies.
pub fn fill_box(edit rng: Rng) -> List<Disc> {
  claim result.size == disc_count

  plastics = rng.sample(Plastic.all, disc_count)
  doodles = rng.sample(Doodle.all, disc_count)
  var discs = List<Disc>()
  for i in 0..disc_count {
    looks = Looks { plastic: plastics[i], doodle: doodles[i] }
    qualities = worn(molds[i % molds.size], is_warped: i % 3 == 1, edit rng)
    discs.push(Disc { looks, qualities })
  }

  rng.shuffle(edit discs)
  discs
}

// Years of hitting trees make each disc its own. A warped one turns left and fades right.
fn worn(mold: Qualities, is_warped: Bool, edit rng: Rng) -> Qualities {
  side = if is_warped { -1.0 } else { 1.0 }
  Qualities {
    cruise: mold.cruise * near_one(0.04, edit rng),
    drag: mold.drag * near_one(0.06, edit rng),
    stall: mold.stall * near_one(0.05, edit rng),
    turn: side * mold.turn * near_one(0.15, edit rng),
    fade: side * mold.fade * near_one(0.15, edit rng),
  }
}

fn near_one(spread: F64, edit rng: Rng) -> F64 { 1.0 + spread * (2.0 * rng.float() - 1.0) }
