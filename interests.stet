// Decides which interests the recorded claim notices keep alive.
import time { Date }
import ./period
import ./records { Notice }

// An interest that the root of title doesn't clear, and its timely notices, oldest first.
pub data Preserved { interest: Text, notices: List<Notice> }

// The interests are in the order of their first timely notices.
pub fn preserved(notices: [Notice], search_date: Date) -> List<Preserved> {
  // Nobody who gave notice in time loses their interest.
  claim every notice in notices {
    if period.is_within_forty_years(notice.recorded, search_date) {
      any each in result {
        each.interest == notice.interest and each.notices.has(notice)
      }
    }
  }

  // No title is clouded by a claim that has lapsed, or that nobody made.
  claim every each in result {
    each.notices.size > 0 and every notice in each.notices {
      notices.has(notice)
        and notice.interest == each.interest
        and period.is_within_forty_years(notice.recorded, search_date)
    }
  }

  timely = notices
    .filter(notice => period.is_within_forty_years(notice.recorded, search_date))
    .sorted_by(notice => (notice.recorded, notice.id[..], notice.interest[..]))

  groups = timely.group_by(notice => notice.interest)
  prove every notice in timely {
    groups.get(notice.interest) is some(group) and group.has(notice)
  }

  prove every interest, group in groups {
    every notice in group { timely.has(notice) and notice.interest == interest }
  }

  groups.map((interest, group) => Preserved { interest, notices: group })
}
