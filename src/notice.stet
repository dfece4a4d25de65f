// What a UPS reported, once it has been read out of its mail.

// Whole seconds since 1970 in UTC, within the years 0 to 9999. Mail dates have no finer unit, so
// the durations that are printed are exact.
pub type Time = Int where -62_167_219_200 <= it <= 253_402_300_799

// A mail's position in the mailbox, counted from 1.
pub type MailNumber = Size

// Identifies a battery string by its mail's sender, and by the names that the mail gives.
pub data Source { sender: Text, ups: Text? = none, string: Text? = none }

// `other` holds the UPS's own words, for a result that isn't plainly one of the three.
pub type TestResult = passed | failed | aborted | other(Text)

pub type Event = self_test(TestResult) | on_battery | on_mains | restart

pub data Notice { mail: MailNumber, at: Time, source: Source, event: Event }

// A name that only one side gives can't tell two sources apart. So a controller's restart that
// names no string affects them all.
pub fn Source.may_be(self, other: Source) -> Bool {
  @sender == other.sender
    and (@ups is none or other.ups is none or @ups == other.ups)
    and (@string is none or other.string is none or @string == other.string)
}
