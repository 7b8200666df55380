// Decides which interests the recorded claim notices keep alive.
import time { Date }
import ./period
import ./records { Notice }

// An interest that the root of title doesn't clear, and its timely notices, oldest first.
pub data Preserved { interest: Text, notices: List<Notice> }

// The interests are in the order of their first timely notices.
pub fn preserved(notices: [Notice], search_date: Date) -> List<Preserved> {
  notices
    .filter(notice => period.is_within_forty_years(notice.recorded, search_date))
    .sorted_by(notice => (notice.recorded, notice.id[..], notice.interest[..]))
    .group_by(notice => notice.interest)
    .map((interest, timely) => Preserved { interest, notices: timely })
}
