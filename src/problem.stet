// Why a mail isn't used.

// `is_fault` means that the ledger may be missing something.
pub table Problem | message: Str                        | is_fault: Bool {
  not_a_notice    | "not a notice"                      | false
  secondhand      | "a reply, a forward or a bounce"    | false
  duplicate       | "a copy of an earlier notice"       | false
  no_known_string | "a restart of no known string"      | false
  damaged         | "is damaged or cut short"           | true
  several_events  | "states more than one event"        | true
  several_names   | "names more than one UPS or string" | true
  no_sender       | "has no single sender"              | true
  no_date         | "has no readable date and time"     | true
}
