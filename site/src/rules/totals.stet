// The figures that sum up some failures.
import ./cause { Cause }
import ./history { day_count }
import ./ledger { Failure, lost_minutes }

// The same minutes, divided in two ways: by cause, and into waiting and rerunning.
pub type Totals {
  pub readonly minutes: Int,
  pub readonly unreliable: Int,
  pub readonly breakage: Int,
  pub readonly bad_machine: Int,
  pub readonly waiting: Int,
  pub readonly rerunning: Int,
}
  claim @unreliable + @breakage + @bad_machine == @minutes
  claim @waiting + @rerunning == @minutes
  claim @unreliable >= 0 and @breakage >= 0 and @bad_machine >= 0

pub fn Totals.new(failures: [Failure]) -> Totals {
  claim result.minutes == lost_minutes(failures)
  claim result.waiting == failures.sum(failure => failure.waiting)
  claim result.rerunning == failures.sum(failure => failure.rerunning)
  claim every cause: Cause {
    result.lost_to(cause) == lost_minutes(failures.filter(failure => failure.cause == cause))
  }

  var unreliable = 0, breakage = 0, bad_machine = 0, waiting = 0, rerunning = 0
  for failure in failures {
    waiting += failure.waiting
    rerunning += failure.rerunning
    match failure.cause {
      :unreliable => unreliable += failure.minutes()
      :breakage => breakage += failure.minutes()
      :bad_machine => bad_machine += failure.minutes()
    }
  }

  Totals { minutes: waiting + rerunning, unreliable, breakage, bad_machine, waiting, rerunning }
}

pub fn Totals.lost_to(self, cause: Cause) -> Int {
  claim if cause == :unreliable { result == @unreliable }
  claim if cause == :breakage { result == @breakage }
  claim if cause == :bad_machine { result == @bad_machine }

  match cause {
    :unreliable => @unreliable
    :breakage => @breakage
    :bad_machine => @bad_machine
  }
}

type Points = Decimal(0)

// Each cause's percentage is rounded down, and the spare points go to the largest remainders, the
// earlier cause first on a tie.
pub fn Totals.percent(self, cause: Cause) -> Int {
  claim if @minutes == 0 { result == 0 }
  claim if @minutes > 0 {
    (result - 1) * @minutes < 100 * @lost_to(cause) < (result + 1) * @minutes
  }

  if @minutes == 0 { return 0 }

  shares = Points.units(100).split_by_weights([@unreliable, @breakage, @bad_machine])
    else panic("no cause has negative minutes")
  shares[Int(cause)].units
}

pub proof fn percentages_add_up(totals: Totals) {
  claim if totals.minutes > 0 {
    totals.percent(:unreliable) + totals.percent(:breakage) + totals.percent(:bad_machine) == 100
  }
}

pub fn minutes_by_day(failures: [Failure]) -> List<Int> {
  claim result.size == day_count
  claim every day, minutes in result {
    minutes == lost_minutes(failures.filter(failure => failure.day == day))
  }

  var days = List.filled(day_count, 0)
  for done, failure in failures {
    invariant every day, minutes in days {
      minutes == lost_minutes(failures[..done].filter(it => it.day == day))
    }

    days[failure.day] += failure.minutes()
  }

  days
}
