// Corrected times, and places.
must not panic

import ./units { Rating, Sail, Time }

const units_in_one = 1_000_000  // A Rating counts millionths.

pub fn corrected_time(elapsed: Time, rating: Rating) -> Int {
  // **Corrected times.** It's the whole number nearest to elapsed * rating, and a half goes up.
  claim result * 1_000_000 - 500_000 <= elapsed * rating.units < result * 1_000_000 + 500_000

  Int((i128(elapsed) * i128(rating.units) + units_in_one / 2) / units_in_one)
}

// Of two boats with the same rating, the one that finishes first is never scored as slower.
pub proof fn finishing_sooner_never_hurts(sooner: Time, later: Time, rating: Rating) {
  require sooner <= later

  claim corrected_time(sooner, rating) <= corrected_time(later, rating)
}

// A boat, and the time that it's ranked by.
pub data Score { sail: Sail, time: Int }

pub data Placing { score: Score, place: Int, is_tie: Bool }

// Boats that tie share a place, and use up the places after it, as in 1, 2, 2, 4. They're listed by
// sail number, so that nothing else about the race seems to order them.
pub fn rank(scores: [Score]) -> List<Placing> {
  claim is_permutation(result.map(placing => placing.score), scores)
  claim every i in 1..result.size { result[i - 1].score.time <= result[i].score.time }
  claim every placing in result {
    placing.place == 1 + scores.count(other => other.time < placing.score.time)
      and placing.is_tie == (scores.count(other => other.time == placing.score.time) > 1)
  }

  // **Ties.** Boats with equal times are both marked as tied, and neither is placed ahead.
  claim every one in result {
    every other in result {
      if one.score.time == other.score.time and one.score.sail != other.score.sail {
        one.place == other.place and one.is_tie and other.is_tie
      }
    }
  }

  sorted = scores.sorted_by(score => (score.time, score.sail[..]))
  sorted.map(score => place_among(sorted, score))
}

fn place_among(sorted: [Score], score: Score) -> Placing {
  proved require every i in 0..sorted.size {
    every j in i..sorted.size { sorted[i].time <= sorted[j].time }
  }

  claim result.score == score
  claim result.place == 1 + sorted.count(other => other.time < score.time)
  claim result.is_tie == (sorted.count(other => other.time == score.time) > 1)

  from = sorted.partition_point(other => other.time < score.time)
  to = sorted.partition_point(other => other.time <= score.time)
  Placing { score, place: from + 1, is_tie: to - from > 1 }
}
