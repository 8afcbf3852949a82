// The round that's being played, and what the player is looking at in it.
import router
import ../rules/colony { CrabId }
import ../rules/dive { Dive }
import ../rules/puzzle { Puzzle }
import ../rules/round { Round }
import ./playback

const seed_count = 1_000_000

pub var current = round_in_address()
pub var picked: CrabId? = none

pub live shown = @current.puzzle

// The crab that the panel is about, followed by those that it's compared with.
pub live compared: List<CrabId> = match @picked {
  some(crab) => [crab] + @shown.colony.neighbors_of(crab)
  none => []
}

pub fn name_of(crab: CrabId) -> Text { @shown.names[crab] }

// A link can name a dive and a colony, as in ?dive=gloom&colony=7.
fn round_in_address() -> Round {
  level = Dive.from_name(router.query("dive") else "") else :glow
  Round(Puzzle(level, seed_in_address() else random_seed()))
}

fn seed_in_address() -> u32? { u32.of(try router.query("colony")?.to_int()) }
fn random_seed() -> u32 { u32(Random.below(seed_count)) }

pub fn start(level: Dive) {
  @current = Round(Puzzle(level, random_seed()))
  @picked = none
  playback.start_over()

  // This keeps a reload from going back to the colony that a link named.
  router.replace("?dive={level.name}")
}

pub fn point_at(crab: CrabId) { @picked = crab }

pub fn place_lamp() {
  if @picked is some(crab) { @current.place_lamp(crab) }
}
