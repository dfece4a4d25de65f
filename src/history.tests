import ./notice { Event, Source, Time }

// Builds a history from events that are listed in the mailbox's order.
fn history_of(events: [(Time, Event)], repeat: Minutes? = none) -> History {
  var notices = List<Notice>()
  for index, (at, event) in events {
    notices.push(Notice {
      mail: index + 1,
      at,
      source: Source { sender: "ups@example.com" },
      event,
    })
  }

  History.of(notices, repeat)
}

fn lone(position: Size) -> Run { Run { first: position, last: position } }

test "an outage runs from on battery to on mains, even across a self-test" {
  history = history_of([(10, :on_battery), (20, :self_test(:passed)), (70, :on_mains)])
  expect history.outages == [Outage { run: lone(0), end: 2, seconds: 60 }]
  expect history.unpaired.is_empty()
}

test "a restart leaves both notices unpaired" {
  history = history_of([(10, :on_battery), (20, :restart), (70, :on_mains)])
  expect history.total_seconds == 0
  expect history.unpaired == [
    Unpaired { run: lone(0), reason: :restarted(1) },
    Unpaired { run: lone(2), reason: :no_start },
  ]
}

test "a lost on-mains notice doesn't stretch the next outage" {
  history =
    history_of([(0, :on_battery), (9000, :on_battery), (9005, :on_mains), (9900, :on_battery)])
  expect history.total_seconds == 5
  expect history.unpaired == [
    Unpaired { run: lone(0), reason: :on_battery_again(1) },
    Unpaired { run: lone(3), reason: :never_returned },
  ]
}

test "notices go by their dates, and within a second by the mailbox's order" {
  expect history_of([(70, :on_mains), (10, :on_battery)]).total_seconds == 60
  expect history_of([(5, :on_battery), (5, :on_mains)]).outages
    == [Outage { run: lone(0), end: 1, seconds: 0 }]
  expect history_of([(5, :on_mains), (5, :on_battery)]).outages.is_empty()
  expect history_of([(5, :restart), (5, :on_battery), (6, :on_mains)]).total_seconds == 1
  expect history_of([(5, :on_battery), (5, :restart), (6, :on_mains)]).outages.is_empty()
}

test "the empty history and the longest outage" {
  expect history_of([]).total_seconds == 0
  expect history_of([(-62_167_219_200, :on_battery), (253_402_300_799, :on_mains)]).total_seconds
    == 315_569_519_999
}

test "an outage starts at its run's first notice, however long the run is" {
  history =
    history_of([(0, :on_battery), (60, :on_battery), (120, :on_battery), (900, :on_mains)], 1)
  expect history.outages == [Outage { run: Run { first: 0, last: 2 }, end: 3, seconds: 900 }]
  expect history.unpaired.is_empty()
}

test "a reminder may come exactly that many minutes later, and not a second more" {
  minutes: Minutes = each(1, 10, 1440)
  gap = minutes * 60
  expect history_of(
    [(0, :on_battery), (gap, :on_battery), (gap + 5, :on_mains)],
    minutes,
  ).total_seconds == gap + 5
  expect history_of(
    [(0, :on_battery), (gap + 1, :on_battery), (gap + 5, :on_mains)],
    minutes,
  ).total_seconds == 4
}

test "reminders don't stretch an outage back across a restart" {
  history = history_of(
    [
      (0, :on_battery),
      (10, :on_battery),
      (20, :restart),
      (30, :on_battery),
      (40, :on_battery),
      (50, :on_mains),
    ],
    1,
  )
  expect history.outages == [Outage { run: Run { first: 3, last: 4 }, end: 5, seconds: 20 }]
  expect history.unpaired == [Unpaired { run: Run { first: 0, last: 1 }, reason: :restarted(2) }]
}

test "a run that starts no outage is listed once, even with a restart inside it" {
  events: List<(Time, Event)> = [(0, :on_battery), (10, :restart), (60, :on_battery)]
  run = Run { first: 0, last: 2 }
  expect history_of(events, 1).unpaired == [Unpaired { run, reason: :never_returned }]
  expect history_of(events + [(70, :restart)], 1).unpaired
    == [Unpaired { run, reason: :restarted(3) }]
  expect history_of(events + [(121, :on_battery), (122, :on_mains)], 1).unpaired
    == [Unpaired { run, reason: :on_battery_again(3) }]
}

test "unpaired runs aren't joined across an outage" {
  events: List<(Time, Event)> = [(0, :on_battery), (1, :restart), (2, :on_battery), (3, :on_mains)]
  expect history_of(events + [(4, :on_battery)], 1).unpaired == [
    Unpaired { run: lone(0), reason: :restarted(1) },
    Unpaired { run: lone(4), reason: :never_returned },
  ]
}
