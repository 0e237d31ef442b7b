// Discounts, and when they close.
import json { Json }
import time
import ./requirements { Requirement }
import ./values { Months, Name, Won }

pub type Percent = Int where 1 <= it <= 100

pub type Benefit = won_off_plan(Won) | percent_off_plan(Percent) | won_off_device(Won)

pub type Requirements = List<Requirement> where it.size <= 10
pub type Names = List<Name> where 1 <= it.size <= 50, "must list 1 to 50 names"
pub type Groups = List<Name> where 1 <= it.size <= 10, "must list 1 to 10 names"

pub data Discount {
  name: Name,
  benefit: Benefit,
  requires: Requirements,       // This has no default, so that it can't be left out by accident.
  months: Months? = none,       // It's on this many of the first bills, or else on all of them.
  last_day: time.Date? = none,  // The last day in Korea on which a customer can sign up for it.
  plans: Names? = none,
  min_plan_fee: Won? = none,  // This is the plan's own fee, before discounts.
  devices: Names? = none,
  groups: Groups? = none,  // Two discounts that share a group can't be in one offer.
} where benefit is not :won_off_device(_) or months is none, "a device discount has no months"

pub Discount is Json

pub fn Discount.requires_add_on(self) -> Bool { @requires.any(need => need is :add_on(_)) }

pub fn Discount.is_same_but_for_last_day(self, other: Discount) -> Bool {
  claim result
    == (@name == other.name
      and @benefit == other.benefit
      and @requires == other.requires
      and @months == other.months
      and @plans == other.plans
      and @min_plan_fee == other.min_plan_fee
      and @devices == other.devices
      and @groups == other.groups)

  Discount { ..self, last_day: other.last_day } == other
}

// Only a discount's last day can change, so the rest of the fine print that was written from it
// stays true. To change its other terms, close it and add another.
pub data CatalogEntry { discount: Discount, is_closed_early: Bool = false }

// Whether a customer can still sign up for it.
pub fn CatalogEntry.is_open(self, now: Moment) -> Bool {
  claim result == not has_closed(self, now)

  if @is_closed_early { return false }
  last_day = @discount.last_day else return true
  now < last_day.start_of_day() + 24h - korea_offset
}

pub type Unmovable = discount_closed | day_has_passed

pub fn CatalogEntry.with_last_day(self, day: time.Date, now: Moment) -> CatalogEntry {
  // It's refused just if the discount has closed, or the day has ended in Korea.
  claim succeeds == (not has_closed(self, now) and now - day.start_of_day() < 15h)
  claim if succeeds {
    result.discount.last_day == day
      and @discount.is_same_but_for_last_day(result.discount)
      and not has_closed(result, now)
  }

  if not @is_open(now) { fail Unmovable.discount_closed }
  moved = CatalogEntry { ..self, discount: Discount { ..@discount, last_day: day } }
  if not moved.is_open(now) { fail Unmovable.day_has_passed }
  moved
}

// Korea has no daylight saving time.
const korea_offset = 9h

// Midnight in Korea is 15:00 UTC.
pub spec fn has_closed(entry: CatalogEntry, now: Moment) -> Bool {
  entry.is_closed_early
    or (entry.discount.last_day is some(day) and now - day.start_of_day() >= 15h)
}
