// A task as every screen shows it, and what both the server and the page work out from that.
// src/cards.stet fills a card in.
import json { Json }
import ./entries { DaysLeft, Entry, Note, Title }
import ./workdays { Workday }

pub data Card {
  key id: Text,
  title: Title,
  owner_id: Text,
  owner: Text,
  posts: List<DatedPost>,              // oldest first
  discussions: List<ShownDiscussion>,  // oldest first
  progress: Progress,
  holidays: Map<Workday, Text>,  // the names of those that it shows as off
  back_on: Workday?,             // if it's open, and its owner is off today
  todays_entry: Entry?,
  may_post: Bool,
} where posts.size > 0

// Tabs from earlier releases know the field by this name, and would be refused as out of date.
pub Card is Json { discussions as "talks" }

pub fn Card.has_slipped(self) -> Bool {
  claim result == (@progress.status is :open and @progress.slip >= 1)

  @progress.status is :open and @progress.slip > 0
}

pub data DatedPost {
  key day: Workday,
  days_left: DaysLeft,
  days_off: Size = 0,  // how many its finish date skips
  is_dropped: Bool = false,
  sentence: Text = "",
  author: Text = "",
}

pub fn DatedPost.finish(self) -> Workday { workdays.finish(@day, @days_left, @days_off) }

// A saved `Discussion`, as one reader is shown it. It has no note if they may not read that.
pub data ShownDiscussion { key id: Text, day: Workday, finish: Workday, lead: Text, note: Note? }

pub type Status = open | done | dropped

// The finish date that slip is counted from, and the day on which it was set.
pub data Baseline { day: Workday, finish: Workday, was_discussed: Bool }

// Each number is in weekdays. A slip is negative if the finish date has come closer.
pub data Progress {
  status: Status,
  finish: Workday,
  first: DatedPost,  // the first estimate, or a drop if there have only been those
  baseline: Baseline,
  slip: Int,
  total_slip: Int,  // since the first estimate, whatever has been discussed
  missing: List<Workday>,
  off: List<Workday>,  // the skipped days that aren't missing
  quiet_days: Int,     // how many are missing since the latest post
  almost_done_days: Int,
}
