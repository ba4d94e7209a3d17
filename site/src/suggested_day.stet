// The date that "Report a day" starts with, and when that becomes today's.
import locale
import ../../src/records { Day }

// It's today's when the screen opens. The screen may then be open past midnight, so it becomes
// today's again whenever the lines go, as they do when they're discarded or another tab takes them.
// But someone who deletes their lines to type them again keeps their date.
//
// Give the form `day` as its key, so that it starts over for a new date. If its preset changed
// while it was open, it could show one date and keep its lines with another.
pub helper suggested_day() {
  pub var day = today()
  var is_cleared_by_hand = false

  pub fn lines_were_typed(lines: Str) { @is_cleared_by_hand = lines.is_empty() }

  pub fn lines_are_gone() {
    if not @is_cleared_by_hand { @day = today() }
  }
}

fn today() -> Day? { Day.of(try locale.local_date(Clock.now())) }
