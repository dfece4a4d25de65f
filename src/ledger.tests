import ./notice { Event }

const string_a = Source { sender: "ups@example.com", ups: "EAST", string: "A" }

// Returns the string's total, for a 60-second outage with this event from `source` in its middle.
fn total_despite(event: Event, source: Source, string: Source = string_a) -> Int? {
  entries = build(
    [
      Notice { mail: 1, at: 0, source: string, event: :on_battery },
      Notice { mail: 2, at: 20, source, event },
      Notice { mail: 3, at: 60, source: string, event: :on_mains },
    ],
    none,
  )
  entries.first_where(entry => entry.source == string)?.history.total_seconds
}

test "a restart breaks the outage of every string that it may be about" {
  source = Source { sender: "ups@example.com", ups: each(none, "EAST"), string: each(none, "A") }
  expect total_despite(:restart, source) == 0
}

test "a restart that gives names breaks the outage of a string that gives none" {
  string = Source { sender: "ups@example.com", ups: each(none, "EAST"), string: each(none, "A") }
  expect total_despite(:restart, string_a, string) == 0
}

test "notices about other strings leave an outage alone" {
  source = each(
    Source { ..string_a, string: "B" },
    Source { ..string_a, ups: "WEST" },
    Source { ..string_a, sender: "other@example.com" },
  )
  expect total_despite(each(:restart, :on_battery, :on_mains), source) == 60
}

test "a transfer that names no string doesn't pair with one that does" {
  expect total_despite(each(:on_battery, :on_mains), Source { ..string_a, string: none }) == 60
}

test "a restart alone makes no entry" {
  expect build([Notice { mail: 1, at: 0, source: string_a, event: :restart }], none).is_empty()
}
