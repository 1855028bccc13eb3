// The game, and the four moves that change it: a throw, a mulligan, a try and a trade. One round
// follows another, with the same box, bag and notebook.
import random
import ./disc { Disc, DiscId, Looks, disc_count, fill_box }
import ./flight { Flight }
import ./geometry { Spot }
import ./hole { Hole, hole_number, round_number, tee }
import ./physics { Release, most_frames }
import ./water { ground_crossed, is_last_dry, is_wet, last_dry }

const offer_count = 3

pub type Refusal =
  | trade_is_due
  | no_trade_is_due
  | not_in_bag
  | not_on_offer
  | no_tries_left
  | not_at_box
  | no_mulligan

pub type Game {
  pub readonly seed: Int,
  // This is private, so that nothing outside can show a disc's qualities.
  discs: List<Disc>,
  pub readonly bag: List<DiscId> = [0, 1, 2],
  // The discs to trade for. There are none until the hole is finished.
  pub readonly offers: List<DiscId> = [],
  pub readonly tries_left: Size = 0,
  pub readonly notebook: List<Flight> = [],
  pub readonly hole_index: Size = 0,
  pub readonly hole: Hole,
  pub readonly lie: Spot = tee,
  pub readonly strokes: Int = 0,
  pub readonly scores: List<Int> = [],
  // Where the notebook has the throw that this round's mulligan took back, once it's spent.
  pub readonly taken_back: Size? = none,
}
  // The bag always holds exactly three discs, and none of them is on offer as well.
  claim @bag.size == 3 and @bag[0] != @bag[1] and @bag[0] != @bag[2] and @bag[1] != @bag[2]
  claim every offer in @offers { not @bag.has(offer) }
  // Nobody is ever left to throw from the water.
  claim not is_wet(@hole.pools, @lie)
  // No hole is skipped, or scored twice.
  claim @scores.size == @hole_index + (if @offers.is_empty() { 0 } else { 1 })
  // There are no tries except at the lost box, and nobody gets more than the basket earned.
  claim if @offers.is_empty() { @tries_left == 0 }
  claim if not @offers.is_empty() {
    ends_in_tries(@notebook, (if @strokes < @hole.par { 3 } else { 2 }) - @tries_left)
  }
  // A mulligan only ever takes back a throw that missed the basket, and never a try.
  claim if @taken_back is some(at) {
    at < @notebook.size and not @notebook[at].is_try and @notebook[at].end().touch != :basket
  }
  // While it's unspent, a hole that's under way has its latest throw last in the notebook.
  claim if @offers.is_empty() and @strokes > 0 and @taken_back is none {
    @notebook.last() is some(latest)
      and not latest.is_try
      and latest.end().touch != :basket
      and not is_wet(@hole.pools, latest.start())
      and if latest.end().touch == :water { is_wet(@hole.pools, latest.end().spot) }
  }
  claim @strokes >= 0
  // A mulligan stays spent, on the same throw, for the rest of its round.
  claim every method {
    @hole_index >= old @hole_index
      and if old @is_mulligan_spent()
          and round_number(@hole_index) == round_number(old @hole_index) {
            @taken_back == old @taken_back
          }
  }
  // A disc's hidden qualities never change.
  claim every method { identical(@discs, old @discs) and @seed == old @seed }
  // The notebook only changes by gaining a flight that has just happened, and has cost a stroke or
  // a try.
  claim every method {
    identical(@notebook, old @notebook)
      or notes_a_throw(old self, self)
      or notes_a_try(old self, self)
  }

// Just so many tries have been noted since the last throw, which went in the basket.
spec fn ends_in_tries(notebook: [Flight], count: Int) -> Bool {
  holed = notebook.size - 1 - count
  0 <= holed < notebook.size
    and not notebook[holed].is_try
    and notebook[holed].end().touch == :basket
    and every later in holed + 1..notebook.size { notebook[later].is_try }
}

spec fn notes_a_throw(before: Game, after: Game) -> Bool {
  flight = after.notebook.last() else return false
  qualities = before.discs[flight.disc].qualities
  identical(after.notebook, before.notebook + [flight])
    and identical(flight, Flight(flight.disc, qualities, before.hole, before.lie, flight.release))
    and before.bag.has(flight.disc)
    and after.strokes > before.strokes
}

spec fn notes_a_try(before: Game, after: Game) -> Bool {
  flight = after.notebook.last() else return false
  qualities = before.discs[flight.disc].qualities
  identical(after.notebook, before.notebook + [flight])
    and identical(flight, Flight.tried(flight.disc, qualities, flight.release))
    and (before.bag.has(flight.disc) or before.offers.has(flight.disc))
    and after.tries_left == before.tries_left - 1
}

// The later game has the same discs, and every flight that the earlier one had noted.
pub spec fn carries_over(earlier: Game, later: Game) -> Bool {
  has_same_box(earlier, later)
    and earlier.notebook.size <= later.notebook.size
    and identical(later.notebook[..earlier.notebook.size], earlier.notebook)
}

pub spec fn is_undone(before: Game, thrown: Game, after: Game) -> Bool {
  identical(after, Game { ..before, notebook: thrown.notebook, taken_back: before.notebook.size })
}

pub spec fn has_same_box(a: Game, b: Game) -> Bool { identical(a.discs, b.discs) }

pub fn Game.new(seed: Int) -> Game {
  claim result.seed == seed and result.notebook.is_empty() and not result.is_mulligan_spent()

  var rng = random.new(seed)
  Game { seed, discs: fill_box(edit rng), hole: Hole(seed, 0) }
}

pub fn Game.looks(self, disc: DiscId) -> Looks { @discs[disc].looks }
pub fn Game.is_trade_due(self) -> Bool { not @offers.is_empty() }
pub fn Game.next_hole(self) -> Hole { Hole(@seed, @hole_index + 1) }
pub fn Game.is_mulligan_spent(self) -> Bool { @taken_back is not none }

fn Game.last_flight(self) -> Flight { @notebook[@notebook.size - 1] }

fn Game.is_mid_hole(self) -> Bool { @strokes > 0 and not @is_trade_due() }

pub fn Game.has_just_splashed(self) -> Bool {
  @is_mid_hole() and is_wet(@hole.pools, @last_flight().end().spot)
}

// A throw into water always costs its penalty and is played on from the shore, so it has to stand.
pub fn Game.can_take_mulligan(self) -> Bool {
  not @is_mulligan_spent() and @is_mid_hole() and not @has_just_splashed()
}

pub fn Game.throw(edit self, disc: DiscId, release: Release) {
  claim succeeds == (not old @is_trade_due() and old @bag.has(disc))
  claim if fails { identical(self, old self) }
  claim @bag == old @bag and @hole_index == old @hole_index and identical(@hole, old @hole)
  claim @taken_back == old @taken_back
  claim if succeeds {
    notes_a_throw(old self, self)
      and @last_flight().disc == disc
      and @last_flight().release == release
  }

  // After a throw into water, play resumes from the last dry point crossed, with one penalty
  // stroke.
  claim if succeeds and is_wet(@hole.pools, @last_flight().end().spot) {
    @strokes == old @strokes + 2
      and is_last_dry(@hole.pools, ground_crossed(old @lie, @last_flight().track()), @lie)
  }

  claim if succeeds and not is_wet(@hole.pools, @last_flight().end().spot) {
    @strokes == old @strokes + 1 and @lie == @last_flight().end().spot
  }

  // The player never pays for a splash that they didn't see, or sees one that's free.
  claim if succeeds and not @is_trade_due() and @last_flight().path.size < most_frames {
    (@strokes == old @strokes + 2) == (@last_flight().end().touch == :water)
  }

  claim if succeeds { @is_trade_due() == (@last_flight().end().touch == :basket) }
  claim if succeeds and @is_trade_due() {
    @scores == old @scores + [@strokes]
  } else {
    @scores == old @scores
  }

  claim if succeeds and @is_trade_due() {
    @tries_left == if @strokes < @hole.par { 3 } else { 2 }
  }

  if @is_trade_due() { fail Refusal.trade_is_due }
  if not @bag.has(disc) { fail Refusal.not_in_bag }

  flight = Flight(disc, @discs[disc].qualities, @hole, @lie, release)
  if is_wet(@hole.pools, flight.end().spot) {
    @lie = last_dry(@hole.pools, ground_crossed(@lie, flight.track()))
    @strokes += 2
  } else {
    @lie = flight.end().spot
    @strokes += 1
  }

  if flight.end().touch == :basket {
    @scores.push(@strokes)
    @offers = rummage(@seed, @hole_index, @bag)
    @tries_left = if @strokes < @hole.par { 3 } else { 2 }
  }

  @notebook.push(flight)
}

pub fn Game.take_mulligan(edit self) {
  claim succeeds == old @can_take_mulligan()
  claim if fails { identical(self, old self) }
  claim if succeeds {
    @lie == @last_flight().start()
      and @strokes == old @strokes - 1
      and @taken_back == @notebook.size - 1
  }

  // Nobody gets out of a splash by it.
  claim if succeeds { @last_flight().end().touch != :water }

  // The bag, the notebook and the finished holes' scores stay as they were.
  claim identical(self, Game { ..old self, lie: @lie, strokes: @strokes, taken_back: @taken_back })

  if not @can_take_mulligan() { fail Refusal.no_mulligan }

  @lie = @last_flight().start()
  @strokes -= 1
  @taken_back = @notebook.size - 1
}

pub fn Game.try_out(edit self, disc: DiscId, release: Release) {
  claim succeeds == (old @tries_left > 0 and (old @bag.has(disc) or old @offers.has(disc)))
  claim if fails { identical(self, old self) }
  claim if succeeds {
    notes_a_try(old self, self)
      and @last_flight().disc == disc
      and @last_flight().release == release
  }

  // A try changes nothing but the notebook and the tries left, so the trade is still forced.
  claim identical(self, Game { ..old self, notebook: @notebook, tries_left: @tries_left })
  claim if succeeds { @is_trade_due() }

  if @tries_left == 0 { fail Refusal.no_tries_left }
  if not @bag.has(disc) and not @offers.has(disc) { fail Refusal.not_at_box }

  @notebook.push(Flight.tried(disc, @discs[disc].qualities, release))
  @tries_left -= 1
}

// Trading is the only way to the next tee.
pub fn Game.trade(edit self, given: DiscId, taken: DiscId) {
  claim succeeds == (old @bag.has(given) and old @offers.has(taken))
  claim if fails { identical(self, old self) }
  claim if succeeds {
    @bag == (old @bag).map(disc => if disc == given { taken } else { disc })
  }

  claim if succeeds {
    @hole_index == old @hole_index + 1
      and @lie == tee
      and @strokes == 0
      and identical(@hole, Hole(@seed, @hole_index))
  }

  // The player meets the very hole that the lost box showed.
  claim if succeeds { identical(@hole, old @next_hole()) }
  claim @scores == old @scores

  // Each round's first tee brings a fresh mulligan, and no other tee does.
  claim if succeeds {
    @taken_back == if @hole_index % 9 == 0 { none } else { old @taken_back }
  }

  if not @is_trade_due() { fail Refusal.no_trade_is_due }
  if not @offers.has(taken) { fail Refusal.not_on_offer }
  pocket = @bag.find(given) else fail Refusal.not_in_bag

  @bag[pocket] = taken
  @offers = []
  @tries_left = 0
  @hole_index += 1
  @hole = Hole(@seed, @hole_index)
  @lie = tee
  @strokes = 0
  if hole_number(@hole_index) == 1 { @taken_back = none }
}

// Any disc that isn't in the bag may turn up, including one that was traded away.
fn rummage(seed: Int, hole_index: Size, bag: [DiscId]) -> List<DiscId> {
  claim result.size == offer_count and every disc in result { not bag.has(disc) }
  claim every later in 0..result.size { not result[..later].has(result[later]) }

  var rng = random.stream(~seed, hole_index)
  var found = List<DiscId>()
  while found.size < offer_count {
    disc: DiscId = rng.below(disc_count)
    if not bag.has(disc) and not found.has(disc) { found.push(disc) }
  }

  found
}
