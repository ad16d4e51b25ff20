// Makes up all that happened to a part: its deliveries, releases, promises, terms and year ends.
// files.tests writes a story down, the models say what the program should make of it, and
// comparisons.tests holds the two together.

import random
import time
import ./history { AnyDay, Delay, History, PastDay, Pieces, today }
import ./releases { NearDay, Release }
import ./shipping_plan { PackSize, Terms, TruckSize }

// What a reset takes off: the closing total, one stated amount, or one each for books and schedule.
pub type Style = closing | stated(Pieces) | separate(Pieces, Pieces)
pub data YearEnd { day: NearDay, style: Style }

pub type Period = Int where 0 <= it <= 9

pub data Story {
  history: History,
  releases: List<Release>,
  no_change_days: Period,
  promised_on: PastDay,
  promises_counted_on: [NearDay?; 6],
  promises: [Pieces; 6],
  terms: Terms = Terms {},
}

pub fn Story.with_limit(self, max_packs: TruckSize?) -> Story {
  Story { ..self, terms: Terms { ..@terms, max_packs } }
}

pub fn Story.promised_through(self, week: Int) -> Int {
  @promises[..week + 1].sum(pieces => Int(pieces))
}

pub fn date(day: Int) -> time.Date {
  time.Date { year: 2026, month: 12, day: 21 }.plus_days(day) else panic("it's a near day")
}

pub fn name(number: Int?) -> Text { number.map(known => "S{known}") else "" }

pub fn year_ends(edit rng: random.Rng) -> List<YearEnd> {
  List.filled_by(rng.below(4), _ => {
    amount = Pieces(rng.below(10))
    styles: List<Style> = [:closing, :stated(amount), :separate(amount, Pieces(rng.below(10)))]
    YearEnd { day: NearDay(rng.below(today + 4)), style: styles[rng.below(3)] }
  })
}

pub fn busy_story(edit rng: random.Rng) -> Story {
  var story = Story {
    history: history.busy(edit rng),
    releases: releases.rolling(edit rng),
    no_change_days: Period(rng.below(10)),
    promised_on: PastDay(rng.below(today + 1)),
    promises_counted_on: [none; 6],
    promises: [0; 6],
  }

  for edit pieces in story.promises { pieces = Pieces(rng.below(10)) }
  story
}

pub fn coming_day(edit rng: random.Rng) -> AnyDay { AnyDay(today + rng.below(24)) }

// A story with small trucks, some of which have left today, and needs that are soon.
pub fn crowded_story(edit rng: random.Rng) -> Story {
  var story = busy_story(edit rng)
  story.history.transit_days = Delay(rng.below(5))
  story.terms = Terms { pack: PackSize(1 + rng.below(3)), max_packs: TruckSize(1 + rng.below(5)) }
  for edit truck in story.history.trucks {
    if rng.below(2) == 0 { truck.left = today }
  }

  story
}
