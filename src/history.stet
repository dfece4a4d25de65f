// One battery string's history: pairs its on-battery and on-mains notices into outages.
import ./notice { Notice }

// Here and below, a position is an index into the history's `notices`.
pub data Outage { start: Size, end: Size, seconds: Int }

// Why a notice has no partner. The first two hold the position of the notice that came instead.
pub type Reason = restarted(Size) | on_battery_again(Size) | never_returned | no_start

pub data Unpaired { position: Size, reason: Reason }

pub type History {
  pub readonly notices: List<Notice>,
  pub readonly outages: List<Outage>,
  pub readonly unpaired: List<Unpaired>,
  pub readonly total_seconds: Int,
}
  claim is_in_time_order(@notices)
  claim every outage in @outages { is_enclosed(@notices, outage.start, outage.end) }

  // Durations are exact and never negative, and so is their total.
  claim every outage in @outages {
    outage.seconds == @notices[outage.end].at - @notices[outage.start].at and outage.seconds >= 0
  }
  claim @total_seconds == @outages.sum(outage => outage.seconds)

  // Outages share no notice, and no time is counted twice.
  claim are_apart(@outages)
  claim if @notices.size > 0 {
    @total_seconds <= @notices[@notices.size - 1].at - @notices[0].at
  }

  // Each transfer is either counted once or reported once, and nothing else is either.
  claim every position, notice in @notices {
    mentions(@outages, @unpaired, position) == if is_transfer(notice) { 1 } else { 0 }
  }

  // The reason that's given for an unpaired notice is true.
  claim every each in @unpaired { is_explained(@notices, each) }

  // No real outage is left out.
  claim every end in 0..@notices.size {
    every start in 0..end {
      if is_enclosed(@notices, start, end) {
        any outage in @outages { outage.start == start and outage.end == end }
      }
    }
  }

spec fn is_in_time_order(notices: [Notice]) -> Bool {
  every later in 0..notices.size {
    every earlier in 0..later {
      notices[earlier].at < notices[later].at
        or (notices[earlier].at == notices[later].at
          and notices[earlier].mail <= notices[later].mail)
    }
  }
}

// Only self-tests may come between the two ends of an outage, which rules out a restart.
spec fn is_enclosed(notices: [Notice], start: Int, end: Int) -> Bool {
  0 <= start < end < notices.size
    and notices[start].event is :on_battery
    and notices[end].event is :on_mains
    and every between in start + 1..end { notices[between].event is :self_test(_) }
}

spec fn is_waiting(notices: [Notice], start: Int, now: Int) -> Bool {
  0 <= start < now <= notices.size
    and notices[start].event is :on_battery
    and every between in start + 1..now { notices[between].event is :self_test(_) }
}

spec fn is_explained(notices: [Notice], unpaired: Unpaired) -> Bool {
  position = unpaired.position
  match unpaired.reason {
    :restarted(next) => next < notices.size
      and is_waiting(notices, position, next)
      and notices[next].event is :restart
    :on_battery_again(next) => next < notices.size
      and is_waiting(notices, position, next)
      and notices[next].event is :on_battery
    :never_returned => is_waiting(notices, position, notices.size)
    :no_start => position < notices.size
      and notices[position].event is :on_mains
      and every start in 0..position { not is_waiting(notices, start, position) }
  }
}

spec fn are_apart(outages: [Outage]) -> Bool {
  every later in 0..outages.size {
    every earlier in 0..later { outages[earlier].end < outages[later].start }
  }
}

spec fn is_transfer(notice: Notice) -> Bool { notice.event is :on_battery | :on_mains }

spec fn mentions(outages: [Outage], unpaired: [Unpaired], position: Int) -> Int {
  outages.count(outage => outage.start == position or outage.end == position)
    + unpaired.count(each => each.position == position)
}

// Takes one string's notices and the restarts that affect it, in any order.
pub fn History.of(take unsorted: List<Notice>) -> History {
  claim is_permutation(result.notices, old unsorted)

  notices = unsorted.sorted_by(notice => (notice.at, notice.mail))
  var outages = List<Outage>(), unpaired = List<Unpaired>(), total_seconds = 0
  var open: Size? = none  // The on-battery notice that is waiting for its partner.
  for position, notice in notices {
    invariant if open is some(start) { is_waiting(notices, start, position) }
    invariant every start in 0..position {
      if is_waiting(notices, start, position) { open == start }
    }

    invariant every outage in outages {
      is_enclosed(notices, outage.start, outage.end)
        and outage.end < (open else position)
        and outage.seconds == notices[outage.end].at - notices[outage.start].at
        and outage.seconds >= 0
    }

    invariant total_seconds == outages.sum(outage => outage.seconds)
    invariant if position == 0 {
      total_seconds == 0
    } else {
      0 <= total_seconds <= notices[open else (position - 1)].at - notices[0].at
    }

    invariant every other in 0..notices.size {
      mentions(outages, unpaired, other)
        == if other < position and open != other and is_transfer(notices[other]) { 1 } else { 0 }
    }

    match notice.event {
      :self_test(_) => {}
      :on_battery => {
        if open is some(start) {
          unpaired.push(Unpaired { position: start, reason: :on_battery_again(position) })
        }

        open = position
      }
      :on_mains => {
        if open is some(start) {
          seconds = notice.at - notices[start].at
          outages.push(Outage { start, end: position, seconds })
          total_seconds += seconds
        } else {
          unpaired.push(Unpaired { position, reason: :no_start })
        }

        open = none
      }
      :restart => {
        if open is some(start) {
          unpaired.push(Unpaired { position: start, reason: :restarted(position) })
        }

        open = none
      }
    }
  }

  if open is some(start) {
    unpaired.push(Unpaired { position: start, reason: :never_returned })
  }

  History { notices, outages, unpaired, total_seconds }
}
