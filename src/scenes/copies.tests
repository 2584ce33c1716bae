// A measurement that the service already has is refused.
import random
import tasks
import server/scenarios { anonymous, kill, minute, start, wait }
import ../model { Measured }
import ../shapes { shaken, spaced }
import ./clients { disclose, log_in, new_round, post_round, sign_up, with_server }
import ./offers { ethanol, Offer }

with scenarios

test "a measurement belongs to one target, in any round, open or closed, dropped or not" {
  with_server(() => {
    curator = log_in("curator")
    earlier = "/rounds/{post_round(curator, "2027-03-01T09:30:00Z").text_at("id")}"
    later = new_round(curator)
    target = ethanol().expect_added(curator, earlier)
    for round in [earlier, later] { ethanol().expect_copy_of(curator, round, target) }
    expect anonymous().get("{earlier}/targets").int_at("targets.size") == 1
    expect anonymous().get("{later}/targets").int_at("targets.size") == 0

    var turned =
      Offer("O1-C2-C3", [1, 2, 3], [[5.0, 4.563, 6.362], [5.0, 5.0, 5.0], [5.0, 6.512, 5.0]])
    turned.name = "Another name"
    turned.expect_copy_of(curator, later, target)
    for c1 in [1.507, 1.516, 1.517] { ethanol(c1).expect_copy_of(curator, later, target) }
    for c1 in [1.506999, 1.518] { _ = ethanol(c1).expect_added(curator, later) }

    expect disclose(curator, target, "2027-02-01T00:00:00Z").status() == 200
    wait(45 * minute)
    kill()
    start([])
    ethanol().expect_copy_of(curator, later, target)
  })
}

test "a measurement is refused just when the plain version finds it in a target" (seed: u32) {
  set_time_limit(5m)
  with_server(() => {
    var rng = random.new(seed), accepted = Map<Text, Measured>()
    (curator, size) = (log_in("curator"), rng.between(2, 7))
    rounds = [new_round(curator), new_round(curator)]
    var sent = Measured {
      elements: List.filled_by(size, _ => Text(["C", "C", "N", "H"][rng.below(4)])),
      positions: spaced(edit rng, size, gap: 0.7, spread: 0.6),
    }

    for _ in 0..12 {
      // Each is an exact copy of the last, or is nudged by about the tolerance, or has its elements
      // changed.
      sent = offers.disguised(edit rng, sent)
      match rng.below(6) {
        0 | 1 => sent.positions = shaken(edit rng, sent.positions, 0.002)
        2 => sent.elements.swap(0, 1)
        3 => sent.elements[0] = "O"
        else => {}
      }

      (offer, round) = (offers.chain(edit rng, sent), rounds[rng.below(2)])
      if offer.is_too_large() {
        _ = offer.expect_impossible(curator, round)
        continue
      }

      owners = accepted.keys().filter(target => accepted[target].is_same_as(sent))
      if owners.is_empty() {
        accepted[offer.expect_added(curator, round)] = sent
      } else {
        message = offer.expect_refused(curator, round, 409, "already_measured")
        expect owners.map(offers.already_in).has(message)
      }
    }
  })
}

test "whatever fails while copies of a measurement arrive together, just one target gets it" {
  with_server(() => {
    (curator, copies) = (log_in("curator"), [ethanol(), ethanol(1.514)])
    rounds = [new_round(curator), new_round(curator)]
    replies = simulate(() => tasks.map_index(2, at => copies[at].send(curator, rounds[at])))

    _ = ethanol().send(curator, rounds[0])  // Both may have been lost.
    counts = rounds.map(round => anonymous().get("{round}/targets").int_at("targets.size"))
    expect counts.sum() == 1
    for at, reply in replies {
      if reply.end is :status(201) { expect counts[at] == 1 }
    }
  })
}

test "a request that's repeated with its idempotency key isn't refused as a copy of itself" {
  with_server(() => {
    round = new_round(log_in("curator"))
    curator = log_in("curator").with_header("idempotency-key", "ethanol")
    target = ethanol().expect_added(curator, round)
    expect ethanol().expect_added(curator, round) == target
  })
}

test "only a curator can find out that a target has a measurement" {
  with_server(() => {
    curator = log_in("curator")
    round = new_round(curator)
    _ = ethanol().expect_added(curator, round)
    for (outsider, status) in [(sign_up("ann"), 403), (anonymous(), 401)] {
      (right, wrong) = (ethanol().send(outsider, round), ethanol(1.6).send(outsider, round))
      expect right.status() == status and wrong.status() == status and right.body == wrong.body
    }
  })
}
