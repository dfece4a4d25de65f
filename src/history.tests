import ./notice { Event, Source, Time }

// Builds a history from events that are listed in the mailbox's order.
fn history_of(events: [(Time, Event)]) -> History {
  var notices = List<Notice>()
  for index, (at, event) in events {
    notices.push(Notice {
      mail: index + 1,
      at,
      source: Source { sender: "ups@example.com" },
      event,
    })
  }

  History.of(notices)
}

test "an outage runs from on battery to on mains, even across a self-test" {
  history = history_of([(10, :on_battery), (20, :self_test(:passed)), (70, :on_mains)])
  expect history.outages == [Outage { start: 0, end: 2, seconds: 60 }]
  expect history.unpaired.is_empty()
}

test "a restart leaves both notices unpaired" {
  history = history_of([(10, :on_battery), (20, :restart), (70, :on_mains)])
  expect history.total_seconds == 0
  expect history.unpaired == [
    Unpaired { position: 0, reason: :restarted(1) },
    Unpaired { position: 2, reason: :no_start },
  ]
}

test "a lost on-mains notice doesn't stretch the next outage" {
  history =
    history_of([(0, :on_battery), (9000, :on_battery), (9005, :on_mains), (9900, :on_battery)])
  expect history.total_seconds == 5
  expect history.unpaired == [
    Unpaired { position: 0, reason: :on_battery_again(1) },
    Unpaired { position: 3, reason: :never_returned },
  ]
}

test "notices go by their dates, and within a second by the mailbox's order" {
  expect history_of([(70, :on_mains), (10, :on_battery)]).total_seconds == 60
  expect history_of([(5, :on_battery), (5, :on_mains)]).outages
    == [Outage { start: 0, end: 1, seconds: 0 }]
  expect history_of([(5, :on_mains), (5, :on_battery)]).outages.is_empty()
  expect history_of([(5, :restart), (5, :on_battery), (6, :on_mains)]).total_seconds == 1
  expect history_of([(5, :on_battery), (5, :restart), (6, :on_mains)]).outages.is_empty()
}

test "the empty history and the longest outage" {
  expect history_of([]).total_seconds == 0
  expect history_of([(-62_167_219_200, :on_battery), (253_402_300_799, :on_mains)]).total_seconds
    == 315_569_519_999
}
