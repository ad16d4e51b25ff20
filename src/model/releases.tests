// Makes up the manufacturer's releases, and models them with a total for every day. The model calls
// nothing of the program's.

import random
import ./history { AnyDay, Line, Pieces, today, total }

// Nothing is due or promised after this day.
pub const last_day = 55

// A few of these are after the day of the report.
pub type NearDay = Int where 0 <= it <= today + 3

pub type Lead = Int where -3 <= it <= 9

pub data Release {
  issued: NearDay,
  lead: Lead,  // Its first row is this many days after its issue.
  needs: List<(AnyDay, Pieces)>,
  recounts: List<(AnyDay, NearDay)>,  // From the first day on, its rows are counted on the second.
}

// Each release is a small step from the one before, as real ones are, so that many days are
// unchanged.
pub fn rolling(edit rng: random.Rng) -> List<Release> {
  var releases = List<Release>(), needs = List<(AnyDay, Pieces)>()
  for _ in 0..6 { needs.push(need(edit rng)) }
  for _ in 0..2 + rng.below(5) {
    if rng.below(3) > 0 { needs[rng.below(needs.size)] = need(edit rng) }
    releases.push(Release {
      issued: NearDay(rng.below(today + 2)),
      lead: Lead(rng.below(13) - 3),
      needs,
      recounts: [(AnyDay(rng.below(42)), NearDay(rng.below(today + 4)))],
    })
  }

  days = releases.map(release => release.issued).sorted()
  for at, edit release in releases { release.issued = days[at] }
  releases
}

fn need(edit rng: random.Rng) -> (AnyDay, Pieces) { (AnyDay(rng.below(30)), Pieces(rng.below(10))) }

// Keeps the first release of each day, in order of issue.
pub fn one_a_day(releases: [Release]) -> List<Release> {
  var kept = releases.sorted_by(release => release.issued)
  kept.dedup_by(release => release.issued)
  kept
}

fn Release.first_day(self) -> Int { max(@issued + @lead, 0) }

pub fn Release.row_days(self) -> List<Int> {
  var days = [@first_day()].list()
  for (day, _) in @needs {
    if day > @first_day() { days.push_unique(day) }
  }

  days
}

pub fn Release.due_by(self, day: Int) -> Int {
  @needs.sum(((needed, pieces)) => if needed <= day { Int(pieces) } else { 0 })
}

// The model

pub data Moved { issued: Int, day: Int, pieces: Int, was: Int, now: Int }

// `due` has the total that's due by each day, or none where no release has said.
pub data Standing { due: List<Int?>, changes: List<Moved> = [] }

fn replaced(due: [Int?], release: Release) -> List<Int?> {
  first = release.first_day()
  List.filled_by(due.size, day => if day >= first {
    some(release.due_by(day))
  } else {
    due[min(day, release.issued)].map(backlog => min(backlog, release.due_by(first)))
  })
}

pub fn follow(releases: [Release], receipts: [Line], no_change_days: Int) -> Standing {
  issued = one_a_day(releases).filter(release => release.issued <= today)
  var standing = Standing { due: List.filled(last_day + 1, none) }
  for at, release in issued {
    before = standing.due
    after = replaced(before, release)
    period_end = release.issued + no_change_days
    if at > 0 and (at == issued.size - 1 or period_end >= today) {
      // Where nothing was known, what had been received was due, but no more than any later total.
      received = total(receipts.filter(line => line.day <= release.issued))
      known = (before[release.issued..] + after[release.issued..]).filter_map(each => each)
      opening = ([max(received, 0)] + known).min() else panic("it isn't empty")
      for day in release.issued..=period_end {
        (was, now) = (before[day] else opening, after[day] else opening)
        earlier = if day == release.issued {
          0
        } else {
          (after[day - 1] else opening) - (before[day - 1] else opening)
        }

        pieces = now - was - earlier
        if pieces != 0 {
          standing.changes.push(Moved { issued: release.issued, day, pieces, was, now })
        }
      }
    }

    standing.due = after
  }

  standing
}
