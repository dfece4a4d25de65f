// One battery string's history: pairs its on-battery and on-mains notices into outages.
import ./notice { Notice }

// How long after an on-battery notice another may be its reminder.
pub type Minutes = Int where 1 <= it <= 1440

// Here and below, a position is an index into the history's `notices`.
//
// The on-battery notices after `first`, up to and including `last`, are the reminders of `first`. A
// notice that has none is a run by itself, and so is an unpaired on-mains notice.
pub data Run { first: Size, last: Size }

pub data Outage { run: Run, end: Size, seconds: Int }

// Why a run's last notice has no partner. The first two hold the position of what came instead.
pub type Reason = restarted(Size) | on_battery_again(Size) | never_returned | no_start

pub data Unpaired { run: Run, reason: Reason }

pub type History {
  pub readonly notices: List<Notice>,
  pub readonly repeat: Minutes?,
  pub readonly outages: List<Outage>,
  pub readonly unpaired: List<Unpaired>,
  pub readonly total_seconds: Int,
}
  claim is_in_time_order(@notices)
  claim every outage in @outages { is_outage(@notices, outage, @repeat) }

  // Durations are exact and never negative, and so is their total.
  claim every outage in @outages {
    outage.seconds == @notices[outage.end].at - @notices[outage.run.first].at
      and outage.seconds >= 0
  }
  claim @total_seconds == @outages.sum(outage => outage.seconds)

  // Outages share no notice, and no time is counted twice.
  claim are_apart(@outages)
  claim if @notices.size > 0 {
    @total_seconds <= @notices[@notices.size - 1].at - @notices[0].at
  }

  // Each transfer is either counted once or reported once, and nothing else is either.
  claim every position, notice in @notices {
    mentions(@notices, @outages, @unpaired, position) == if is_transfer(notice) { 1 } else { 0 }
  }

  // The reason that's given for an unpaired run is true of its last notice.
  claim every each in @unpaired {
    is_run(@notices, each.run, @repeat) and is_explained(@notices, each)
  }

  // A reminder never begins a line of its own, except to start an outage after a restart.
  claim every each in @unpaired { is_first_notice(@notices, each.run.first, @repeat) }
  claim every outage in @outages { is_first_since_restart(@notices, outage.run.first, @repeat) }

  // No real outage is left out.
  claim every end in 0..@notices.size {
    every start in 0..end {
      if is_enclosed(@notices, start, end) {
        any outage in @outages { outage.run.last == start and outage.end == end }
      }
    }
  }

spec fn is_in_time_order(notices: [Notice]) -> Bool {
  every later in 0..notices.size {
    every earlier in 0..later {
      notices[earlier].at < notices[later].at
        or (notices[earlier].at == notices[later].at
          and notices[earlier].mail <= notices[later].mail)
    }
  }
}

// No restart or on-mains notice comes between the two ends of an outage.
spec fn is_outage(notices: [Notice], outage: Outage, repeat: Minutes?) -> Bool {
  is_run(notices, outage.run, repeat)
    and is_enclosed(notices, outage.run.last, outage.end)
    and is_unbroken(notices, outage.run)
}

spec fn is_unbroken(notices: [Notice], run: Run) -> Bool {
  every inside in run.first..=run.last { notices[inside].event is :on_battery | :self_test(_) }
}

spec fn is_run(notices: [Notice], run: Run, repeat: Minutes?) -> Bool {
  run.first <= run.last < notices.size
    and (run.first == run.last
      or (notices[run.first].event is :on_battery and notices[run.last].event is :on_battery))
    and every later in run.first + 1..=run.last {
      notices[later].event is :self_test(_) | :restart
        or any earlier in run.first..later { is_reminder_of(notices, earlier, later, repeat) }
    }
}

spec fn is_first_notice(notices: [Notice], position: Int, repeat: Minutes?) -> Bool {
  every earlier in 0..position { not is_reminder_of(notices, earlier, position, repeat) }
}

spec fn is_first_since_restart(notices: [Notice], position: Int, repeat: Minutes?) -> Bool {
  every earlier in 0..position {
    not (is_reminder_of(notices, earlier, position, repeat)
      and is_waiting(notices, earlier, position))
  }
}

// This mustn't call `repeats`, which is the code that it checks.
spec fn is_reminder_of(notices: [Notice], earlier: Int, later: Int, repeat: Minutes?) -> Bool {
  is_latest(notices, earlier, later)
    and later < notices.size
    and notices[later].event is :on_battery
    and repeat is some(minutes)
    and notices[later].at <= notices[earlier].at + 60 * minutes
}

// Only self-tests may come between these two, which rules out a restart.
spec fn is_enclosed(notices: [Notice], start: Int, end: Int) -> Bool {
  0 <= start < end < notices.size
    and notices[start].event is :on_battery
    and notices[end].event is :on_mains
    and every between in start + 1..end { notices[between].event is :self_test(_) }
}

spec fn is_waiting(notices: [Notice], start: Int, now: Int) -> Bool {
  0 <= start < now <= notices.size
    and notices[start].event is :on_battery
    and every between in start + 1..now { notices[between].event is :self_test(_) }
}

// Whether the last transfer before `now` is an on-battery notice at `start`.
spec fn is_latest(notices: [Notice], start: Int, now: Int) -> Bool {
  0 <= start < now <= notices.size
    and notices[start].event is :on_battery
    and every between in start + 1..now { not is_transfer(notices[between]) }
}

spec fn is_explained(notices: [Notice], unpaired: Unpaired) -> Bool {
  position = unpaired.run.last
  match unpaired.reason {
    :restarted(next) => next < notices.size
      and is_waiting(notices, position, next)
      and notices[next].event is :restart
    :on_battery_again(next) => next < notices.size
      and is_waiting(notices, position, next)
      and notices[next].event is :on_battery
    :never_returned => is_waiting(notices, position, notices.size)
    :no_start => position < notices.size
      and notices[position].event is :on_mains
      and every start in 0..position { not is_waiting(notices, start, position) }
  }
}

spec fn are_apart(outages: [Outage]) -> Bool {
  every later in 0..outages.size {
    every earlier in 0..later { outages[earlier].end < outages[later].run.first }
  }
}

spec fn is_transfer(notice: Notice) -> Bool { notice.event is :on_battery | :on_mains }

spec fn mentions(notices: [Notice], outages: [Outage], unpaired: [Unpaired], position: Int) -> Int {
  outages.count(outage => shows(notices, outage.run, position) or outage.end == position)
    + unpaired.count(each => shows(notices, each.run, position))
}

spec fn shows(notices: [Notice], run: Run, position: Int) -> Bool {
  position == run.first
    or (run.first < position <= run.last and notices.get(position)?.event == :on_battery)
}

// Takes one string's notices and the restarts that affect it, in any order. With no `repeat`, no
// notice is a reminder.
pub fn History.of(take unsorted: List<Notice>, repeat: Minutes?) -> History {
  claim is_permutation(result.notices, old unsorted) and result.repeat == repeat

  notices = unsorted.sorted_by(notice => (notice.at, notice.mail))
  var outages = List<Outage>(), unpaired = List<Unpaired>(), total_seconds = 0
  var open: Run? = none  // The on-battery notices that are waiting for their partner.
  for position, notice in notices {
    invariant if open is some(run) {
      is_run(notices, run, repeat)
        and is_unbroken(notices, run)
        and is_waiting(notices, run.last, position)
        and is_first_since_restart(notices, run.first, repeat)
    }

    invariant every start in 0..position {
      if is_waiting(notices, start, position) { open?.last == start }
    }

    invariant every outage in outages {
      is_outage(notices, outage, repeat)
        and outage.end < (open?.first else position)
        and outage.seconds == notices[outage.end].at - notices[outage.run.first].at
        and outage.seconds >= 0
    }

    invariant every each in unpaired {
      is_run(notices, each.run, repeat)
        and is_explained(notices, each)
        and is_first_notice(notices, each.run.first, repeat)
        and each.run.last < (open?.first else position)
    }

    invariant every start in 0..position {
      if is_latest(notices, start, open?.first else position) { unpaired.last()?.run.last == start }
    }

    invariant total_seconds == outages.sum(outage => outage.seconds)
    invariant if position == 0 {
      total_seconds == 0
    } else {
      0 <= total_seconds <= notices[open?.first else (position - 1)].at - notices[0].at
    }

    invariant every other in 0..notices.size {
      mentions(notices, outages, unpaired, other)
        == if other < (open?.first else position) and is_transfer(notices[other]) { 1 } else { 0 }
    }

    alone = Run { first: position, last: position }
    match notice.event {
      :self_test(_) => {}
      :on_battery if open is some(run) and repeats(notices, run.last, position, repeat) => {
        open = Run { ..run, last: position }
      }
      :on_battery => {
        if open is some(run) {
          add_run(edit unpaired, run, :on_battery_again(position), notices, repeat)
        }

        open = alone
      }
      :on_mains => {
        if open is some(run) {
          seconds = notice.at - notices[run.first].at
          outages.push(Outage { run, end: position, seconds })
          total_seconds += seconds
        } else {
          unpaired.push(Unpaired { run: alone, reason: :no_start })
        }

        open = none
      }
      :restart => {
        if open is some(run) {
          add_run(edit unpaired, run, :restarted(position), notices, repeat)
        }

        open = none
      }
    }
  }

  if open is some(run) {
    add_run(edit unpaired, run, :never_returned, notices, repeat)
  }

  History { notices, repeat, outages, unpaired, total_seconds }
}

// A restart cuts a run only to keep an outage from crossing it. So if the part after the restart is
// unpaired too, the two are listed as one.
fn add_run(
  edit unpaired: List<Unpaired>,
  run: Run,
  reason: Reason,
  notices: [Notice],
  repeat: Minutes?,
) {
  if edit unpaired.last() is some(before) and repeats(notices, before.run.last, run.first, repeat) {
    before = Unpaired { run: Run { ..before.run, last: run.last }, reason }
  } else {
    unpaired.push(Unpaired { run, reason })
  }
}

// Whether the on-battery notice at `later` is a reminder of the notice at `earlier`.
fn repeats(notices: [Notice], earlier: Size, later: Size, repeat: Minutes?) -> Bool {
  claim if earlier < later < notices.size and notices[later].event is :on_battery {
    result == is_reminder_of(notices, earlier, later, repeat)
  }

  repeat is some(minutes)
    and notices[earlier].event is :on_battery
    and notices[later].at - notices[earlier].at <= minutes * 60
    and notices[earlier + 1..later].all(notice => notice.event is :self_test(_) | :restart)
}
