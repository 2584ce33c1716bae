// Scores a guess against a measurement.
//
// Only distances between atoms are compared, so moving or rotating a guess changes nothing. Within
// each class of interchangeable pairs, the guess's shortest distance is compared with the shortest
// that was measured, and so on up. Renumbering equivalent atoms only shuffles each class, so that
// changes nothing either. There are no thresholds at which a rounding error could cost a whole
// step.
import json { Json }
import ./geometry { distance, Distance, Shape, span, units_per_angstrom }
import ./molecule { Molecule }
import ./overlaps { usual_closest, usual_limit }
import ./symmetry { Pair }

part proofs/costly_overlaps, proofs/invariance

pub type Points = Decimal(2)
pub type Score = Points where 0 <= it <= 100

// A distance that's out by this much earns nothing.
const max_error = 2 * units_per_angstrom

const penalty_per_angstrom: Points = 10

// Interchangeable pairs, their measured distances from the shortest up, and the distance below
// which they overlap.
pub data PairClass { pairs: List<Pair>, measured: List<Distance>, closest: Distance }

spec fn PairClass.is_from(self, pairs: [Pair], measurement: Shape) -> Bool {
  @pairs == pairs and @measured == distances_in(pairs, measurement)
}

spec fn PairClass.is_within_usual(self, molecule: Molecule) -> Bool {
  @pairs.first() is some(pair) and @closest <= usual_limit(molecule, pair)
}

// A measurement, in the form that guesses are compared with.
pub type Answer { pub readonly classes: List<PairClass>, pair_count: Size } where pair_count > 0

pub fn Answer.new(molecule: Molecule, classes: [List<Pair>], measurement: Shape) -> Answer {
  // The truth gets full marks.
  claim if result.marks(measurement) returns marks { marks.score == 100 }
  claim result.classes.size == classes.size
    and every at, class in result.classes { class.is_from(classes[at], measurement) }
  claim result.pair_count == classes.sum(pairs => pairs.size)
  claim every class in result.classes { class.is_within_usual(molecule) }

  var measured = List<PairClass>()
  for done, pairs in classes {
    invariant measured.size == done
      and every at, class in measured { class.is_from(classes[at], measurement) }
    invariant measured.sum(class => overlap_in(class, measurement)) == 0

    measured.push(measure(molecule, pairs, measurement))
  }

  Answer { classes: measured, pair_count: classes.sum(pairs => pairs.size) }
}

fn measure(molecule: Molecule, pairs: [Pair], measurement: Shape) -> PairClass {
  claim error_in(result, measurement) == 0 and overlap_in(result, measurement) == 0
  claim result.is_from(pairs, measurement) and result.is_within_usual(molecule)

  measured = sorted_distances(pairs, measurement)
  (a, b) = (molecule.atoms[pairs[0].0], molecule.atoms[pairs[0].1])
  usual = usual_closest(a, b, molecule.are_bonded(a, b))

  // A strained cage really does bring atoms too close, and the truth mustn't be penalized.
  PairClass { pairs, measured, closest: min(usual, measured[0]) }
}

fn sorted_distances(pairs: [Pair], shape: Shape) -> List<Distance> {
  claim result == distances_in(pairs, shape)

  pairs.map(pair => distance(shape[pair.0], shape[pair.1])).sorted()
}

pub data Marks is Json { score: Score, accuracy: Score, overlap_penalty: Points }

pub fn Answer.marks(self, guess: Shape) -> Marks {
  // An overlap of 0.001 Å or more costs points, if there were any to lose.
  claim every class in @classes {
    every pair in class.pairs {
      if span(guess, pair) + units_per_angstrom / 1_000 <= class.closest {
        result.score < result.accuracy or result.score == 0
      }
    }
  }

  // Accuracy is the mean credit of the pairs, and overlaps cost 10 points for each Å.
  spec full_credit = 2_000_000 * @pair_count
  spec credit = full_credit - @classes.sum(class => error_in(class, guess))
  spec depth = @classes.sum(class => overlap_in(class, guess))
  claim is_share(result.accuracy, 100, credit, full_credit)
  claim is_share(result.overlap_penalty, 10, depth, 1_000_000)
  claim result.score == max(result.accuracy - result.overlap_penalty, 0)

  most_error = max_error * @pair_count
  (error, overlap) = @totals(guess)
  accuracy = share_of(100, most_error - error, most_error)
  overlap_penalty = share_of(penalty_per_angstrom, overlap, units_per_angstrom)
  Marks { score: max(accuracy - overlap_penalty, 0), accuracy, overlap_penalty }
}

// Returns the total error of a guess's distances, and the total depth of its overlaps.
fn Answer.totals(self, guess: Shape) -> (Int, Int) {
  claim result.0 == @classes.sum(class => error_in(class, guess))
  claim result.1 == @classes.sum(class => overlap_in(class, guess))
  claim every class in @classes {
    every pair in class.pairs { result.1 >= class.closest - span(guess, pair) }
  }

  var error = 0, overlap = 0
  for class in @classes {
    guessed = sorted_distances(class.pairs, guess)
    error += total_error(guessed, class.measured)
    overlap += guessed.sum(apart => max(class.closest - apart, 0))
  }

  (error, overlap)
}

fn total_error(guessed: [Distance], measured: [Distance]) -> Int {
  claim result == error_between(guessed, measured)

  var total = 0
  for at, apart in guessed { total += min((apart - measured[at]).abs(), max_error) }
  total
}

// Whether `share` is `points * part / whole`, to the nearest 0.01.
spec fn is_share(share: Points, points: Points, part: Int, whole: Int) -> Bool {
  (share * whole - points * part).abs() * 2 <= Points(0.01) * whole
}

fn share_of(points: Points, part: Int, whole: Int) -> Points {
  claim if whole > 0 { is_share(result, points, part, whole) }

  points.mul_div(part, whole, :half_up)
    else panic("a molecule has a pair, and its totals are small")
}

pub const max_guesses = 5

// What a guess is worth, from the team's first choice to its last.
const rank_percents: [Int; max_guesses] = [100, 95, 90, 85, 80]

// An entry scores as its best guess does, once each is weighted by its rank.
pub fn entry_score(ranked: [Score]) -> Score {
  require 1 <= ranked.size <= max_guesses

  // A further guess can't hurt, and nor can a score come from nowhere.
  claim every rank, score in ranked { result >= share_of(score, rank_percents[rank], 100) }
  claim any score in ranked { result <= score }

  // It's the best of the guesses' scores, each less 5% for each rank below the first.
  claim any rank, score in ranked { is_share(result, score, 100 - 5 * rank, 100) }
  claim every rank, score in ranked { result * 100 + 0.5 >= score * (100 - 5 * rank) }

  var best: Score = 0
  for rank, score in ranked { best = max(best, share_of(score, rank_percents[rank], 100)) }
  best
}
