// All that a dive and a number decide. The same two always give the same puzzle.
import random { Rng }
import ./colony { Colony, CrabId, leader }
import ./dance { Dance }
import ./dive { Dive }
import ./recording
import ./score { question_count }

const roll_call = """
  Alvin Basil Bo Brine Chip Clem Cleo Coco Dot Dune Echo Edie Fern Fig Flo Fuzz Gus Hank Ida Iggy
  Jet Juno Kit Kiwa Lint Lulu Mo Moss Ned Nori Olaf Opal Otto Pip Puff Quin Rex Rita Sid Silt Suki
  Taro Tuft Una Vera Wisp Yuki Zed
  """

const crab_names: List<Text> = roll_call.words().list().map(name => Text(name))

const first_mended_number = 20_270_110

// The first pages drew a number's three dives from one source, so each gave the others away. The
// colonies that aren't mended still do that, to keep their links and their kept moves.
pub fn is_mended(dive: Dive, number: u32) -> Bool {
  dive != :glow and number >= first_mended_number
}

// Every random choice about a colony is drawn from this.
fn source_of(dive: Dive, number: u32) -> Int {
  claim if dive == :glow or number < 20_270_110 { result == number }

  if is_mended(dive, number) { (Int(dive) << 32) + number } else { number }
}

pub proof fn shares_no_source(dive: Dive, number: u32, other_dive: Dive, other_number: u32) {
  require number >= 20_270_110 and (dive, number) != (other_dive, other_number)
  claim source_of(dive, number) != source_of(other_dive, other_number)
}

pub type Puzzle {
  pub readonly dive: Dive,
  pub readonly number: u32,
  pub readonly colony: Colony,
  pub readonly dances: List<Dance>,
  pub readonly first_hiccup: Size,
  pub readonly names: List<Text>,
  // The followers, in the order that they're picked for questions.
  to_ask: List<CrabId>,
}
  claim @colony.size() == @dive.crab_count and @names.size == @dive.crab_count
  claim every crab in @colony.crabs {
    if crab.link is some(link) { @dive.quickest <= link.delay <= @dive.slowest }
  }
  // Each follower can be asked about once, and the leader never.
  claim @to_ask.size == @colony.size() - 1 and @to_ask.all_distinct(crab => crab)
  claim every crab in @to_ask { crab != leader and crab < @colony.size() }
  // The dances that the player watches follow the very links that the guesses are scored by.
  claim recording.is_recording(@dances, @colony, @first_hiccup)

pub fn Puzzle.new(dive: Dive, number: u32) -> Puzzle {
  claim result.dive == dive and result.number == number

  var rng = random.new(source_of(dive, number))
  grown = dive.grow_colony(edit rng)
  first_hiccup = rng.below(recording.hiccup_period)
  dances = recording.record(grown, first_hiccup, edit rng)
  names = rng.sample(crab_names, grown.size())
  to_ask = shuffled_followers(grown, edit rng)
  Puzzle { dive, number, colony: grown, dances, first_hiccup, names, to_ask }
}

pub fn Puzzle.source(self) -> Int { source_of(@dive, @number) }

fn shuffled_followers(crabs: Colony, edit rng: Rng) -> List<CrabId> {
  claim result.size == crabs.size() - 1 and result.all_distinct(crab => crab)
  claim every crab in result { crab != leader and crab < crabs.size() }

  var followers = all_but(crabs.in_reading_order(), leader)
  rng.shuffle(edit followers)
  followers
}

// The accused is never asked about, since that would show that it isn't the leader. The questions
// start with the crab nearest the leader, which has the fewest hiccups to compare.
pub fn Puzzle.crabs_to_ask(self, accused: CrabId) -> List<CrabId> {
  claim result.size == 5 and result.all_distinct(crab => crab)
  claim every crab in result { crab < @colony.size() and crab != leader and crab != accused }

  var asked = all_but(@to_ask, accused)
  asked.truncate(question_count)
  asked.sort_by(crab => @colony.depth(crab))
  asked
}

fn all_but(crabs: [CrabId], left_out: CrabId) -> List<CrabId> {
  proved require crabs.all_distinct(crab => crab)
  claim result.size == crabs.size - Int(crabs.has(left_out))
  claim result.all_distinct(crab => crab)

  crabs.filter(crab => crab != left_out)
}

test "a number decides the whole puzzle" {
  expect Puzzle(:glow, 7) == Puzzle(:glow, 7)
  expect Puzzle(:glow, 7).colony != Puzzle(:glow, 8).colony
}

test "every crab has a name of its own, and the leader's is no clue" {
  expect Set.of(Puzzle(:abyss, 1).names).size == 48
  expect Set.of(List.filled_by(20, number => Puzzle(:glow, u32(number)).names[leader])).size > 10
}
