// The labels that guess_labels and reveal_labels place.
import random
import ../rules/colony { Colony, leader }
import ../rules/dive { Dive }
import ../rules/family_tree
import ../rules/puzzle { Puzzle }
import ../rules/samples { bushy_colony }
import ./guess_labels
import ./reveal_labels

// These are about the sizes that the page measures, in a picture that's this many pixels wide.
fn request(
  crabs: Colony,
  seafloor: Layout?,
  accused: CrabId,
  picked: CrabId,
  pixels: F64,
) -> Request {
  chain = crabs.chain_to(picked)
  em = max(10_000.0 / pixels, 15.0)
  Request {
    arranged: seafloor else family_tree.of(crabs),
    arrows: arrows.of_tree(crabs, chain, 1.0),
    accused,
    flag_size: 16_000.0 / pixels,
    names: Map.of(chain, crab => (crab, Point { x: 2.4 + 0.6 * F64(crab % 4), y: 1.25 } * em)),
  }
}

fn is_under(point: Point, label: Label, margin: F64) -> Bool {
  (point.x - label.center.x).abs() < label.size.x / 2.0 + margin
    and (point.y - label.center.y).abs() < label.size.y / 2.0 + margin
}

// This works out the shells, heads and delays for itself.
fn expect_tree_in_sight(wanted: Request, is_family_tree: Bool) {
  (placed, spacing) = (reveal_labels.place(wanted, is_family_tree), wanted.arranged.spacing)
  shells = wanted.arranged.places.map(place => Point { ..place, y: place.y + 0.09 * spacing })
  all = [(leader, placed.crown), (wanted.accused, placed.labels.accused)]
    + placed.labels.names.map((crab, name) => (crab, name))
  for index, (crab, label) in all {
    expect not shells.any(shell => is_under(shell, label, 0.1 * spacing))
    expect is_under(shells[crab], label, 0.35 * spacing)
    expect not all[..index].any(other => label.overlaps(other.1))
    for arrow in wanted.arrows {
      (from, to) = (shells[arrow.model], shells[arrow.follower])
      head = to.toward(from, (0.18 * spacing + 6.0) / from.distance_to(to))
      expect not is_under(from.toward(to, 0.5), label, 6.0)
      expect arrow.kind == :link or not is_under(head, label, 4.0)
    }
  }
}

test "each label is by its crab, and clear of the tree and the other labels" (
  dive: Dive,
  number: u32,
  accused: u8,
  picked: u8,
  wider: u8,
) {
  shown = Puzzle(dive, number)
  (count, crabs) = (dive.crab_count, shown.colony)
  for seafloor in [some(layout.on_seafloor(shown)), none] {
    for pixels in [374.0, 374.0 + 4.0 * F64(wider)] {
      wanted = request(crabs, seafloor, accused % count, picked % count, pixels)
      expect_tree_in_sight(wanted, is_family_tree: seafloor is none)
    }
  }
}

test "on a phone, there's room for a flag by any crab of the bushiest trees" (seed: u32) {
  crabs = bushy_colony(:abyss, seed)
  for crab in 0..crabs.size() {
    expect_tree_in_sight(request(crabs, none, crab, crab, 374.0), is_family_tree: true)
  }
}

test "a desktop has room for nearly every name, and a phone for most" {
  (pixels, least_percent) = each((832.0, 95), (374.0, 70))
  var (asked, named) = (0, 0)
  for number in u32(0)..50 {
    shown = Puzzle(:abyss, number)
    for seafloor in [some(layout.on_seafloor(shown)), none] {
      wanted = request(shown.colony, seafloor, 47, 47, pixels)
      asked += wanted.names.size
      named += reveal_labels.place(wanted, is_family_tree: seafloor is none).labels.names.size
    }
  }

  expect 100 * named >= least_percent * asked
}

test "no label hides the head of a wrong guess" (number: u32, asked: u8) {
  shown = Puzzle(:abyss, number)
  (follower, arranged) = (1 + Int(asked) % 47, layout.on_seafloor(shown))
  for model in shown.colony.neighbors_of(follower) {
    var wanted = request(shown.colony, arranged, model, follower, 374.0)
    wanted.arrows.push(Arrow { model, follower, kind: :mistake })
    (from, to) = (arranged.shell(model), arranged.shell(follower))
    along = (to - from) / from.distance_to(to)
    head = to - along * (0.18 * arranged.spacing + 6.0) + Point { x: -along.y, y: along.x } * 11.0
    placed = reveal_labels.place(wanted, is_family_tree: false)
    for label in placed.labels.names.values() + [placed.crown, placed.labels.accused] {
      expect not is_under(head, label, 4.0)
    }
  }
}

test "during the questions, every name and the flag are by their crabs, and off the guesses' heads" (
  dive: Dive,
  number: u32,
  wider: u8,
) {
  shown = Puzzle(dive, number)
  (crabs, arranged) = (shown.colony, layout.on_seafloor(shown))

  // The five questions and the accused are all in one huddle, if there's room for them.
  var rng = random.new(number)
  subject = rng.below(crabs.size())
  var huddle = crabs.neighbors_of(subject)
  rng.shuffle(edit huddle)
  guesses = ([subject] + huddle[1..min(huddle.size, 5)]).map(follower => Arrow {
    model: rng.choice(crabs.neighbors_of(follower)) else panic("a crab has no neighbors"),
    follower,
    kind: :guess,
  })

  for pixels in [374.0, 374.0 + 4.0 * F64(wider)] {
    size = Point { x: 3.9, y: 1.45 } * max(10_000.0 / pixels, 15.0)
    names = Map.of(huddle + [subject], crab => (crab, size))
    placed = guess_labels.place(Request {
      ..request(crabs, arranged, huddle[0], subject, pixels),
      arrows: guesses,
      names,
    })

    expect placed.names.size == names.size
    for (crab, label) in placed.names.map((crab, name) => (crab, name))
        + [(huddle[0], placed.accused)] {
      expect is_under(arranged.shell(crab), label, 0.41 * arranged.spacing)
      for guess in guesses {
        (from, to) = (arranged.shell(guess.model), arranged.shell(guess.follower))
        for back in [0.0, 6.0, 12.0] {
          head = to.toward(from, (0.18 * arranged.spacing + back) / from.distance_to(to))
          expect not is_under(head, label, 0.0)
        }
      }
    }
  }
}
