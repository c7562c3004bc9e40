import ./sim/drill { Drill }
import ./sim/receipt { receipts_of }
import ./sim/replay { Replay }
import ./sim/source { Lie, Source }
import ./sim/station { Office }

// Each pause is in units of 20 ms, so that the steps stay near midnight.
type Step = review | file(Office) | flip_plug(Office) | conspire(Lie) | play(u8) | wind_back(u8)
type Steps = List<Step> where it.size <= 24

// What an onlooker saw of a review: the numbers of the filings whose server it skipped, and of
// those that it called on time.
data Seen { at: Int, skipped: List<Int> = [], on_time: List<Int> = [] }

fn watch_review(replay: Replay) -> Seen {
  var seen = Seen { at: replay.night.now }
  for receipt in receipts_of(replay.night) {
    server = replay.night.stations[Int(receipt.office)].server
    if not server.clock.is_synchronized() {
      seen.skipped.push(receipt.filing.number)
    } else if receipt.current_verdict() == :on_time {
      seen.on_time.push(receipt.filing.number)
    }
  }

  seen
}

fn cautions_from(reviews: [Seen], receipt: Receipt) -> Text {
  number = receipt.filing.number
  var cautions = List<Text>()
  if not receipt.filing.was_synchronized { cautions.push("Stamped while unsynchronized") }
  if reviews.last() is some(last) and last.skipped.has(number) {
    cautions.push("Skipped by the last review")
  }

  if receipt.current_verdict() != :on_time and reviews.any(seen => seen.on_time.has(number)) {
    cautions.push("On time in an earlier review")
  }

  cautions.join("; ")
}

fn take_step(edit replay: Replay, step: Step) {
  match step {
    :review => replay.act(:review)
    :file(office) => replay.act(:file(office, "Roe v. Doe"))
    :flip_plug(office) =>
      replay.act(:set_unplugged(office, not replay.night.stations[Int(office)].is_unplugged))
    :conspire(lie) => for source in [Source.pool, :state, :lab] {
      replay.act(:set_lie(source, lie))
    }
    :play(units) => replay.seek(replay.night.now + Int(units) * 20)
    :wind_back(units) => replay.seek(replay.night.now - Int(units) * 20)
  }
}

test "however the night goes, each filing has just the cautions that are true of it" (
  drill: Drill,
  steps: Steps,
) {
  var replay = Replay(drill, 0), reviews = List<Seen>()
  for step in steps {
    take_step(edit replay, step)
    now = replay.night.now
    if step is not (:play(_) | :wind_back(_)) { reviews.retain(seen => seen.at <= now) }
    if step is :review { reviews.push(watch_review(replay)) }

    receipts = receipts_of(replay.night)
    so_far = reviews.filter(seen => seen.at <= now)
    rows = report_of(receipts).lines()[1..]
    expect rows.map(row => "{row.cut_last(',').1 else row}")
      == receipts.map(receipt => cautions_from(so_far, receipt))
  }
}
