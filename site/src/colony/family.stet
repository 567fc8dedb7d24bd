// A queen and her workers. The families are kin, but each begins in a burrow of its own.
import random { Rng }
import shading { Vec2 }
import ../rules/hex { Cell }
import ../rules/season

// How many of its latest finds a family remembers.
const finds_remembered = 6

// One bite of tuber pays for this many seconds of gnawing, so hard soil is dear as well as slow.
const seconds_per_bite = 11.0

// A family only shares from a larder that holds more bites than this.
const larder_for_sharing = 10.0

// A worker leaves for every so many unbroken seconds of drought that the larder is empty.
const seconds_to_leave = 20.0

const fewest_members = 10
const most_members = 24
const pup_cost = 5.0
const larder_for_pups = 12.0
const seconds_between_pups = 25.0

// `diggings` has every cell that its diggers have opened, and `larder` is in bites. `hungry_since`
// is when the larder last had food in it, or a worker was last due to leave.
pub data Family {
  nest: List<Cell>,
  center: Vec2,
  members: Int = 0,
  finds: List<Vec2> = [],
  diggings: Set<Cell> = Set(),
  larder: F64 = 8.0,
  last_birth: F64 = 0.0,
  hungry_since: F64 = 0.0,
}

// A family fields one crew for every seven members.
pub fn crews_for(members: Int) -> Int { members / 7 }

// The bites in the larder, counting one that has been started.
pub fn Family.bites(self) -> Int { @larder.ceil().to_int_clamped() }

pub fn Family.is_hungry(self) -> Bool { @larder <= 0.0 }

fn Family.eat(edit self, bites: F64) {
  claim if old @larder >= 0.0 and 0.0 <= bites <= 1e9 { 0.0 <= @larder <= old @larder }

  @larder = max(@larder - bites, 0.0)
}

// Each member eats a bite a year.
pub fn Family.feed_members(edit self, now: F64, seconds: F32) {
  if not @is_hungry() { @hungry_since = now }

  // A family that's too small to lose a worker misses its turn, and doesn't owe one if it grows.
  if not @can_shrink() and now >= @next_departure() { @hungry_since = @next_departure() }
  @eat(F64(@members) * F64(seconds) / season.year_seconds)
}

// Pays for some gnawing, and returns how much of a well-fed digger's work gets done.
pub fn Family.feed_digger(edit self, seconds: F32) -> F32 {
  @eat(F64(seconds) / seconds_per_bite)
  if @is_hungry() { 0.55 } else { 1 }
}

pub fn Family.can_share(self) -> Bool { @larder > larder_for_sharing }

// Gives a bite to a relative, if there's one to spare.
pub fn Family.share(edit self) -> Bool {
  claim result == (old @larder > 10.0)
  claim if result { @larder == old @larder - 1.0 } else { identical(self, old self) }

  if not @can_share() { return false }
  @larder -= 1.0
  true
}

pub fn Family.has_room(self) -> Bool { @members < most_members }

pub fn Family.can_shrink(self) -> Bool { @members > fewest_members }

// Pays for a pup, if there's food to spare and room for one.
pub fn Family.afford_pup(edit self, now: F64) -> Bool {
  is_due = now - @last_birth >= seconds_between_pups
  if not is_due or @larder < larder_for_pups or not @has_room() { return false }
  @larder -= pup_cost
  @last_birth = now
  true
}

fn Family.next_departure(self) -> F64 { season.after_drought(@hungry_since, seconds_to_leave) }

pub fn Family.is_leaver_due(self, now: F64) -> Bool {
  claim if result { @members > 10 and @larder <= 0.0 }

  @is_hungry() and @can_shrink() and now >= @next_departure()
}

// It has one member fewer, and its twenty seconds of hunger start again.
pub fn Family.lose_leaver(edit self) {
  proved require @members > 10

  (@members, @hungry_since) = (@members - 1, @next_departure())
}

// Food is heaped in a corner of the floor.
pub fn Family.pantry(self) -> Cell { @nest[@nest.size - 2] }

// Two of its diggers may come on the same tuber.
pub fn Family.remember(edit self, find: Vec2) {
  if @finds.has(find) { return }
  if @finds.size == finds_remembered { _ = @finds.remove(0) }
  @finds.push(find)
}

// The nest's cells are listed from the top, and nobody sleeps against the roof.
pub fn Family.bed(self, edit rng: Rng) -> Cell {
  claim @nest.has(result)

  @nest[rng.between(@nest.size * 3 / 10, @nest.size - 1)]
}
