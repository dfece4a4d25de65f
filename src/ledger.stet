// Sorts the notices of a whole mailbox into one history for each battery string.
import ./history { History, Minutes }
import ./notice { Notice, Source }

pub data Entry { source: Source, history: History }

// Returns an entry for each string that has a self-test or a transfer.
pub fn build(notices: [Notice], repeat: Minutes?) -> List<Entry> {
  // Every such string has exactly one entry, and there are no others.
  claim every entry in result { own_notices(entry.source, notices).size > 0 }
  claim every notice in notices {
    if notice.event is not :restart {
      any entry in result { entry.source == notice.source }
    }
  }

  claim every later in 0..result.size {
    every earlier in 0..later { result[earlier].source != result[later].source }
  }

  // A history holds the string's own notices and its restarts, each as often as the mailbox does.
  claim every entry in result {
    is_permutation(entry.history.notices, belonging_to(entry.source, notices))
      and entry.history.repeat == repeat
  }

  // A self-test or a transfer is in its own string's history.
  claim every notice in notices {
    notice.event is :restart or any entry in result {
      entry.source == notice.source and entry.history.notices.has(notice)
    }
  }

  restarts = notices.filter(notice => notice.event is :restart)
  var entries = List<Entry>()
  for source, own in group_by_string(notices) {
    proof may_be_finds_the_restarts(source, notices)
    history = History.of(own + restarts.filter(restart => restart.source.may_be(source)), repeat)
    entries.push(Entry { source, history })
  }

  entries
}

spec fn belonging_to(source: Source, notices: [Notice]) -> [Notice] {
  own_notices(source, notices) + notices.filter(notice => is_restart_of(source, notice))
}

// A restart is the string's unless something tells them apart. This mustn't call `may_be`, which is
// the code that it checks.
spec fn is_restart_of(string: Source, notice: Notice) -> Bool {
  notice.event is :restart
    and notice.source.sender == string.sender
    and not are_different_names(notice.source.ups, string.ups)
    and not are_different_names(notice.source.string, string.string)
}

spec fn are_different_names(first: Text?, second: Text?) -> Bool {
  first is some(one) and second is some(other) and one != other
}

proof fn may_be_finds_the_restarts(source: Source, notices: [Notice]) {
  claim identical(
    notices
      .filter(notice => notice.event is :restart)
      .filter(restart => restart.source.may_be(source)),
    notices.filter(notice => is_restart_of(source, notice)),
  )

  if notices.size > 0 {
    may_be_finds_the_restarts(source, notices[..notices.size - 1])
  }
}

spec fn own_notices(source: Source, notices: [Notice]) -> [Notice] {
  notices.filter(notice => notice.event is not :restart and notice.source == source)
}

fn group_by_string(notices: [Notice]) -> Map<Source, List<Notice>> {
  claim every source, own in result { own == own_notices(source, notices) and own.size > 0 }
  claim every notice in notices { notice.event is :restart or result.has(notice.source) }

  var groups = Map<Source, List<Notice>>()
  for done, notice in notices {
    invariant every source, own in groups {
      own == own_notices(source, notices[..done]) and own.size > 0
    }

    invariant every seen in notices[..done] { seen.event is :restart or groups.has(seen.source) }

    if notice.event is not :restart { groups.get_or_insert(notice.source, []).push(notice) }
  }

  groups
}

// The harm that matters most, stated on the mailbox's notices and not on a history's positions.
pub proof fn counts_only_real_outages(notices: [Notice], repeat: Minutes?) {
  claim every entry in build(notices, repeat) {
    every outage in entry.history.outages {
      is_real(entry.history.notices[outage.run.first], entry.history.notices[outage.end], notices)
    }
  }

  prove every entry in build(notices, repeat) {
    every outage in entry.history.outages {
      is_real(entry.history.notices[outage.run.first], entry.history.notices[outage.end], notices)
    }
  } by {
    outages_are_real(entry, notices)
  }
}

proof fn outages_are_real(entry: Entry, notices: [Notice]) {
  require is_permutation(entry.history.notices, belonging_to(entry.source, notices))

  claim every outage in entry.history.outages {
    is_real(entry.history.notices[outage.run.first], entry.history.notices[outage.end], notices)
  }

  spec own = entry.history.notices
  prove every other in notices {
    if ends_an_outage(entry.source, other) { own.has(other) }
  }

  prove every outage in entry.history.outages {
    every other in own {
      if is_before(own[outage.run.first], other) and is_before(other, own[outage.end]) {
        other.event is :on_battery | :self_test(_)
      }
    }
  }
}

// The opposite harm: neither another string's notices nor the mailbox's order can lose an outage.
pub proof fn counts_every_real_outage(
  notices: [Notice],
  repeat: Minutes?,
  start: Notice,
  end: Notice,
) {
  require notices.has(start), start.event is :on_battery
  require notices.has(end), end.event is :on_mains
  require start.source == end.source, is_before(start, end)
  require every other in notices {
    if interrupts(start.source, other) {
      other == start or other == end or is_before(other, start) or is_before(end, other)
    }
  }

  claim any entry in build(notices, repeat) {
    entry.source == start.source and counts(entry.history, start, end)
  }

  prove every entry in build(notices, repeat) {
    if entry.source == start.source { counts(entry.history, start, end) }
  } by {
    pairs_neighbors(entry.history, start, end)
  }
}

proof fn pairs_neighbors(history: History, start: Notice, end: Notice) {
  require history.notices.has(start), start.event is :on_battery
  require history.notices.has(end), end.event is :on_mains
  require is_before(start, end)
  require every other in history.notices {
    other.event is :self_test(_)
      or other == start
      or other == end
      or is_before(other, start)
      or is_before(end, other)
  }

  claim counts(history, start, end)

  // A list may hold a notice twice, so this takes the two copies that are closest together.
  if history.notices.find_last_where(notice => notice == start) is some(first)
      and history.notices.find(end) is some(last) {
    prove first < last
  }
}

spec fn interrupts(string: Source, notice: Notice) -> Bool {
  is_restart_of(string, notice)
    or (notice.source == string and notice.event is :on_battery | :on_mains)
}

// The outage may begin before `start` only if that can be a reminder.
spec fn counts(history: History, start: Notice, end: Notice) -> Bool {
  any outage in history.outages {
    history.notices[outage.run.last] == start
      and history.notices[outage.end] == end
      and (history.repeat is not none or outage.run.first == outage.run.last)
  }
}

spec fn is_real(start: Notice, end: Notice, notices: [Notice]) -> Bool {
  notices.has(start)
    and start.event is :on_battery
    and notices.has(end)
    and end.event is :on_mains
    and start.source == end.source
    and not is_before(end, start)
    and every other in notices {
      not (ends_an_outage(start.source, other)
        and is_before(start, other)
        and is_before(other, end))
    }
}

spec fn ends_an_outage(string: Source, notice: Notice) -> Bool {
  is_restart_of(string, notice) or (notice.source == string and notice.event is :on_mains)
}

spec fn is_before(first: Notice, second: Notice) -> Bool {
  first.at < second.at or (first.at == second.at and first.mail < second.mail)
}
