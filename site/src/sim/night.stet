// The whole court through one night. Nothing here is left to chance or to the frame rate, so the
// same actions at the same times always give the same night.
import ../rules/promised
import ../rules/server { Filing, keeps_filings }
import ./action { Action, jump_size }
import ./event { Event, LogEntry }
import ./review_summary { ReviewSummary, summarize_review }
import ./setting_summary { SettingSummary, summarize_setting }
import ./source { Condition, Source, are_mostly_honest, are_mostly_lying }
import ./station { Office, Standing, Station, poll_interval }

pub const night_start = -240_000
pub const night_end = 20_000
const sample_interval = 1000

pub type Night {
  pub readonly now: Int = night_start,
  pub readonly conditions: List<Condition>,
  pub readonly stations: List<Station>,
  // The title of each filing so far. Filings are numbered from 1, in this order.
  pub readonly titles: List<Text> = [],
  pub readonly log: List<LogEntry> = [],
}
  claim @conditions.size == Source.all.size and @stations.size == Office.all.size
  claim every i, station in @stations { Int(station.office) == i and station.server.now == @now }
  // Every server has polled in the last four seconds, and since the last change to any source.
  claim every station in @stations {
    0 <= @now - station.last_poll.at <= @now.floor_mod(promised.poll_gap)
      and station.is_up_to_date(@conditions)
  }
  // Whatever happens in the night, no filing is changed or dropped.
  claim every method { carries_on(old @stations, @stations) }
  // Only an action can turn a clock back, and `apply` says which.
  claim every method except [apply, set_clock] {
    every i, station in @stations {
      station.server.clock.reading >= (old @stations)[i].server.clock.reading
    }
  }
  // It takes a majority of liars to mislead a server, however many of the rest lag or vanish.
  claim every method {
    are_mostly_lying(@conditions) or misleads_none(old @stations, @stations)
  }
  // An unsynchronized server's range grows by about 10 ms a second. A longer run could have had a
  // majority and lost it again.
  claim every method {
    if @now - old @now <= promised.poll_gap {
      every i, station in @stations {
        station.server.clock.is_synchronized()
          or station.server.has_widened_since((old @stations)[i].server)
      }
    }
  }

spec fn all_keep_pace(before: [Station], after: [Station], millis: Int) -> Bool {
  after.size == before.size
    and every i, station in after { station.server.has_kept_pace(before[i].server, millis) }
}

pub spec fn carries_on(before: [Station], after: [Station]) -> Bool {
  after.size == before.size and every i, station in before {
    keeps_filings(station.server.filings, after[i].server.filings)
  }
}

spec fn keeps_reviews(before: [Station], after: [Station]) -> Bool {
  after.size == before.size and every i, station in before {
    after[i].server.review_record == station.server.review_record
  }
}

spec fn misleads_none(before: [Station], after: [Station]) -> Bool {
  after.size == before.size
    and every i, station in before { station.server.is_misled or not after[i].server.is_misled }
}

pub fn Night.new() -> Night {
  claim every station in result.stations { not station.server.is_misled }

  var night = Night {
    conditions: Source.all.map(_ => Condition {}),
    stations: Office.all.map(office => Station(office, night_start)),
  }

  do_what_is_due(edit night.stations, night.conditions, night.now, edit night.log)
  night
}

pub fn Night.standing_of(self, source: Source, office: Office) -> Standing {
  // It takes a majority of liars to have an honest source rejected.
  claim if result == :rejected and @conditions[Int(source)].lie == 0 {
    are_mostly_lying(@conditions)
  }

  @stations[Int(office)].standing_of(source, @conditions[Int(source)])
}

pub fn Night.run_to(edit self, time: Int) {
  claim @now == max(old @now, time)
  claim keeps_reviews(old @stations, @stations)

  // Polls and all, each clock runs at close to the true speed.
  claim all_keep_pace(old @stations, @stations, @now - old @now)

  while @now < time {
    invariant every station in @stations { station.is_up_to_date(@conditions) }
    invariant are_mostly_lying(@conditions) or misleads_none(old @stations, @stations)
    invariant every station in @stations {
      0 <= @now - station.last_poll.at <= @now.floor_mod(promised.poll_gap)
    }

    invariant every i, station in @stations {
      if @now - @now.floor_mod(promised.poll_gap) <= old @now
          or (@now - old @now <= promised.poll_gap and not station.server.clock.is_synchronized()) {
        station.server.has_widened_since((old @stations)[i].server)
      }
    }

    invariant all_keep_pace(old @stations, @stations, @now - old @now)

    step = min(time - @now, sample_interval - @now.floor_mod(sample_interval))
    for edit station in @stations { station.server.run_for(step) }
    prove every station in @stations { station.is_up_to_date(@conditions) }
    @now += step

    // Stated before the poll, the clocks' speed is quicker to prove.
    prove all_keep_pace(old @stations, @stations, @now - old @now)

    do_what_is_due(edit @stations, @conditions, @now, edit @log)
  }
}

// Does the action, and returns the event that it logged for it.
pub fn Night.apply(edit self, action: Action) -> ignorable Event {
  claim @now == old @now
  claim @reflects(action)
  claim moves_only_the_named_clock(action, old @stations, @stations)
  claim files_only_where_sent(action, old @stations, @stations)
  claim if action is :file(office, _) { @has_just_stamped(office) and @has_called_fairly(office) }
  claim if action is :review { @is_review_of(old self) }
  claim action is :review or keeps_reviews(old @stations, @stations)

  // A setting is a plain poll, after which that one server sets its clock if it has a majority.
  claim if action is :set_clock(office) {
    @conditions == old @conditions and every i, station in @stations {
      polled = (old @stations)[i].after_poll(@conditions)
      if Int(office) == i { station.is_setting_of(polled) } else { identical(station, polled) }
    }
  }

  claim if action is :set_clock(office) {
    is_set_only_with_a_majority((old @stations)[Int(office)], @stations[Int(office)])
  }

  var event = Event.did(action)
  match action {
    :set_lie(source, lie) => @conditions[Int(source)].lie = lie
    :set_lagging(source, is_on) => @conditions[Int(source)].is_lagging = is_on
    :set_silent(source, is_on) => @conditions[Int(source)].is_silent = is_on
    :set_removed(source, is_on) => @conditions[Int(source)].is_removed = is_on
    :set_unplugged(office, is_on) => @stations[Int(office)].is_unplugged = is_on
    :set_drift(office, drift) => @stations[Int(office)].server.drift = drift
    :jump(office) => @stations[Int(office)].server.jump_ahead(jump_size)
    :file(office, title) => event = :filed(office, @file(office, title))
    :set_clock(office) => event = :asked_to_set(office, @set_clock(office))
    :review => event = :reviewed(@review())
  }

  @log.push(LogEntry { at: @now, event })

  // Polling at once lets a fault or a repair show its effect even while the night is paused.
  if event is :did(_) { poll(edit @stations, @conditions, @now, edit @log) }
  event
}

fn Night.file(edit self, office: Office, title: Str) -> Filing {
  @titles.push(title)
  @stations[Int(office)].server.stamp_filing(@titles.size)
}

// It polls first, since the clock is set by what that poll finds.
fn Night.set_clock(edit self, office: Office) -> SettingSummary {
  poll(edit @stations, @conditions, @now, edit @log)
  edit server = @stations[Int(office)].server
  before = server.clock.stamp()
  server.set_clock()
  summarize_setting(server.clock, before)
}

fn Night.review(edit self) -> ReviewSummary {
  for edit station in @stations { station.server.review() }
  summarize_review(@stations)
}

// What the action sets has that setting, or its server has just stamped a filing or set its clock
// if it can, or those that can have just reviewed. A jump leaves nothing to tell it by.
pub spec fn Night.reflects(self, action: Action) -> Bool {
  match action {
    :set_lie(source, lie) => @conditions[Int(source)].lie == lie
    :set_lagging(source, is_on) => @conditions[Int(source)].is_lagging == is_on
    :set_silent(source, is_on) => @conditions[Int(source)].is_silent == is_on
    :set_removed(source, is_on) => @conditions[Int(source)].is_removed == is_on
    :set_unplugged(office, is_on) => @stations[Int(office)].is_unplugged == is_on
    :set_drift(office, drift) => @stations[Int(office)].server.drift == drift
    :jump(_) => true
    :set_clock(office) => @stations[Int(office)].server.is_set_if_synchronized()
    :file(office, _) => @stations[Int(office)].server.filings.last()?.arrived == @now
    :review => every station in @stations {
      if station.server.clock.is_synchronized() { station.server.has_just_reviewed() }
    }
  }
}

// No fault or repair moves a clock, apart from a jump or a setting of that very one.
spec fn moves_only_the_named_clock(action: Action, before: [Station], after: [Station]) -> Bool {
  after.size == before.size and every i, station in after {
    (clock, old_clock) = (station.server.clock, before[i].server.clock)
    match action {
      :jump(office) if Int(office) == i => clock.stamp() == old_clock.stamp() + 1000
      :set_clock(office) if Int(office) == i => true
      else => clock.reading == old_clock.reading
    }
  }
}

// A filing is stamped once, by the server that it's sent to.
spec fn files_only_where_sent(action: Action, before: [Station], after: [Station]) -> Bool {
  after.size == before.size and every i, station in after {
    station.server.filings.size - before[i].server.filings.size
      == if action is :file(office, _) and Int(office) == i { 1 } else { 0 }
  }
}

// That server's last filing came just now, and has what the server knows now.
spec fn Night.has_just_stamped(self, office: Office) -> Bool {
  server = @stations[Int(office)].server
  server.filings.last() is some(filing)
    and filing.arrived == @now
    and filing.stamp == server.clock.stamp()
    and filing.first_range == server.clock.possible()
}

// That server's last filing has as good a verdict as its sources allow, whatever happened earlier.
spec fn Night.has_called_fairly(self, office: Office) -> Bool {
  station = @stations[Int(office)]
  filing = station.server.filings.last() else return false

  // While most sources in use answer honestly, a server that's plugged in miscalls nobody. It
  // leaves a filing in doubt only close to midnight, and closer still if that majority isn't
  // lagging.
  heeds_an_honest_majority = if not station.is_unplugged {
    (if are_mostly_honest(@conditions, promised.lagging_spread) {
      is_called_well(filing, promised.lagging_doubt)
    })
      and (if are_mostly_honest(@conditions, promised.prompt_spread) {
        is_called_well(filing, promised.prompt_doubt)
      })
  }

  // Without a majority of liars, it miscalls nobody if it's synchronized or hears an honest source.
  resists_a_lying_minority = if not are_mostly_lying(@conditions) {
    if filing.was_synchronized or station.hears_the_truth(@conditions) { filing.is_called_fairly() }
  }

  heeds_an_honest_majority and resists_a_lying_minority
}

// It isn't miscalled, and is uncertain only if it came within `doubt` milliseconds of midnight.
pub spec fn is_called_well(filing: Filing, doubt: Int) -> Bool {
  filing.is_called_fairly()
    and if filing.first_verdict() == :uncertain { -doubt < filing.arrived <= doubt }
}

spec fn is_set_only_with_a_majority(before: Station, after: Station) -> Bool {
  (clock, old_clock) = (after.server.clock, before.server.clock)
  after.last_poll.has_majority()
    or (clock.reading == old_clock.reading and clock.correction == old_clock.correction)
}

// A review doesn't poll, and changes only each server's review record, even if it's skipped.
spec fn Night.is_review_of(self, before: Night) -> Bool {
  @conditions == before.conditions and every i, station in @stations {
    station.server.is_review_of(before.stations[i].server)
      and station.last_poll == before.stations[i].last_poll
  }
}

// This and `poll` take a night's parts, since its claims don't hold until they've run.
fn do_what_is_due(
  edit stations: List<Station>,
  conditions: [Condition],
  now: Int,
  edit log: List<LogEntry>,
) {
  claim every i, station in stations {
    if now % poll_interval == 0 or (old stations)[i].is_up_to_date(conditions) {
      station.is_up_to_date(conditions)
    }
  }

  claim every i, station in stations {
    station.last_poll.at
      == if now % poll_interval == 0 { station.server.now } else { (old stations)[i].last_poll.at }
  }

  claim every i, station in stations {
    station.server.clock.reading == (old stations)[i].server.clock.reading
  }

  claim are_mostly_lying(conditions) or misleads_none(old stations, stations)
  claim every i, station in stations {
    (clock, before) = (station.server.clock, (old stations)[i].server.clock)
    if now % poll_interval == 0 {
      clock.is_synchronized() or clock.bounds.covers(before.bounds)
    } else {
      clock.bounds == before.bounds
    }
  }

  if now % poll_interval == 0 { poll(edit stations, conditions, now, edit log) }
  if now % sample_interval == 0 {
    for edit station in stations { station.history.push(station.sample()) }
  }
}

fn poll(edit stations: List<Station>, conditions: [Condition], now: Int, edit log: List<LogEntry>) {
  claim every i, station in stations {
    identical(station, (old stations)[i].after_poll(conditions))
  }

  claim every i, station in stations {
    (clock, before) = (station.server.clock, (old stations)[i].server.clock)
    if clock.agreement is some(found) {
      clock.reading + clock.correction == found.best.middle() * 1_000_000
    } else {
      clock.correction == before.correction and clock.bounds.covers(before.bounds)
    }
  }

  var lost = List<Office>(), found = List<Office>()
  for edit station in stations {
    was_synchronized = station.server.clock.is_synchronized()
    station.poll(conditions)
    if station.server.clock.is_synchronized() == was_synchronized { continue }
    if was_synchronized { lost.push(station.office) } else { found.push(station.office) }
  }

  if not lost.is_empty() { log.push(LogEntry { at: now, event: :lost_majority(lost) }) }
  if not found.is_empty() {
    log.push(LogEntry { at: now, event: :found_majority(found) })
  }
}
