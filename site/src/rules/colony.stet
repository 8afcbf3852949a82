// Who copies whom. The brief's rules are claims on the Colony type, so no code can break them.
import ./spot { Spot }

// A crab is known by its position in the colony's list. That gives the answer away, since the
// leader comes first, so the page always shows crabs in the order of their spots.
pub type CrabId = Size
pub const leader: CrabId = 0

// A positive whole number of ticks.
pub type Delay = Int where it >= 1

// The model is the crab that's being copied.
pub data Link { model: CrabId, delay: Delay }
pub data Crab { spot: Spot, link: Link? }

pub type Colony { pub readonly crabs: List<Crab> }
  // Exactly one crab copies nobody.
  claim @crabs.size > 0
  claim every id, crab in @crabs { (crab.link is none) == (id == leader) }
  // Each of the others copies a neighbor that joined before it.
  claim every id, crab in @crabs {
    if crab.link is some(link) {
      link.model < id and crab.spot.touches(@crabs[link.model].spot)
    }
  }
  // No crab sits on another.
  claim every id, crab in @crabs {
    every other in 0..id { @crabs[other].spot != crab.spot }
  }

pub fn Colony.new(leader_spot: Spot) -> Colony {
  Colony { crabs: [Crab { spot: leader_spot, link: none }] }
}

pub fn Colony.size(self) -> Size { @crabs.size }

pub fn Colony.is_free(self, spot: Spot) -> Bool { @crabs.all(crab => crab.spot != spot) }

pub fn Colony.add_follower(edit self, spot: Spot, link: Link) {
  proved require link.model < @size() and spot.touches(@crabs[link.model].spot) and @is_free(spot)
  claim @crabs == old @crabs + [Crab { spot, link }]

  @crabs.push(Crab { spot, link })
}

pub fn Colony.model_of(self, id: CrabId) -> CrabId? {
  require id < @size()
  claim never panics

  // The claims about chains are worded with this function, so it's tied to the links here.
  claim if @crabs[id].link is some(link) { result == link.model } else { result is none }

  @crabs[id].link?.model
}

pub fn Colony.are_neighbors(self, a: CrabId, b: CrabId) -> Bool {
  require a < @size() and b < @size()
  claim never panics

  // Being neighbors goes both ways.
  claim result == @crabs[b].spot.touches(@crabs[a].spot)

  @crabs[a].spot.touches(@crabs[b].spot)
}

// The crabs that a move passes through, from the leader to this one. It always ends at the leader
// and never meets a crab twice, which is to say that no chain is circular.
pub fn Colony.chain_to(self, id: CrabId) -> List<CrabId> {
  require id < @size()
  claim terminates
  claim result.size > 0 and result[0] == leader and result[result.size - 1] == id
  claim every crab in result { crab <= id }
  claim every i in 1..result.size { @model_of(result[i]) == result[i - 1] }
  claim every i in 0..result.size {
    every j in 0..i { result[j] != result[i] }
  }

  decreases id

  model = @model_of(id) else return [id]
  var chain = @chain_to(model)
  chain.push(id)
  chain
}

// How many copying links lie between this crab and the leader.
pub fn Colony.depth(self, id: CrabId) -> Size {
  require id < @size()
  claim if @model_of(id) is some(model) { result == @chain_to(model).size }
  claim (result == 0) == (id == leader)

  @chain_to(id).size - 1
}

// How many ticks a move takes to get from the leader to this crab, which is the sum of the delays
// along its chain.
pub fn Colony.lag(self, id: CrabId) -> Int {
  require id < @size()

  claim terminates
  claim result == @chain_to(id).sum(crab => @crabs[crab].link?.delay else 0)
  claim result == @exact_lag(id)

  // Nobody moves ahead of the leader, or even ties with it.
  claim if id == leader { result == 0 } else { result > 0 }
  decreases id

  link = @crabs[id].link else return 0
  @lag(link.model) + link.delay
}

// Claims use this in place of `lag`, which could overflow.
pub spec fn Colony.exact_lag(self, id: CrabId) -> Int {
  require id < @size()
  claim result >= 0
  decreases id

  link = @crabs[id].link else return 0
  @exact_lag(link.model) + link.delay
}

// Every crab, row by row from the top left, which says nothing of who copies whom.
pub fn Colony.in_reading_order(self) -> List<CrabId> {
  claim result.size == @size() and result.all_distinct(id => id)
  claim every id: CrabId { result.has(id) == (id < @size()) }
  claim every i in 1..result.size { @crabs[result[i - 1]].spot < @crabs[result[i]].spot }

  List.filled_by(@size(), id => CrabId(id)).sorted_by(id => @crabs[id].spot)
}

pub fn Colony.neighbors_of(self, id: CrabId) -> List<CrabId> {
  require id < @size()
  claim result.all_distinct(other => other)
  claim every other: CrabId {
    result.has(other) == (other < @size() and @crabs[id].spot.touches(@crabs[other].spot))
  }

  @in_reading_order().filter(other => @are_neighbors(id, other))
}

pub fn Colony.followers_of(self, id: CrabId) -> List<CrabId> {
  claim result.all_distinct(other => other)
  claim every other: CrabId {
    result.has(other) == (other < @size() and @model_of(other) == id)
  }

  @in_reading_order().filter(other => @model_of(other) == id)
}
