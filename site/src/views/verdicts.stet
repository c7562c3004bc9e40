// Every filing so far against the deadline, and how the night came out.
import ../console
import ../sim/night { night_end }
import ../sim/receipt { Receipt, Tally, receipts_of, tally_of }
import ../sim/replay { Replay }
import ./filing_track { FilingTrack, around_midnight }
import ./marks { Axis }

pub view Verdicts() {
  live tally = tally_of(console.receipts)

  <section id="verdicts" class="panel">
    <header>
      <h2>"Verdicts"</h2>
      <button class="small" aria-keyshortcuts="R" on.click={console.act(:review)}>
        "Review verdicts"
      </button>
    </header>
    <dl>
      <div class="called-on_time"><dt>"On time"</dt><dd>"{@tally.on_time}"</dd></div>
      <div class="called-uncertain"><dt>"Uncertain"</dt><dd>"{@tally.uncertain}"</dd></div>
      <div class="called-late"><dt>"Late"</dt><dd>"{@tally.late}"</dd></div>
      <div class.miscalled={@tally.miscalled > 0}>
        <dt>"Miscalled"</dt><dd>"{@tally.miscalled}"</dd>
      </div>
    </dl>
    <div class="scroller"><Filings/></div>
    <div class="axis-row">
      <span></span><Axis scale={around_midnight} zero="00:00" labels_each_side={2}/>
    </div>
    <p class="legend caption">
      "Bar: possible times. Dot: true time."
      if console.receipts.any(receipt => receipt.review is not none) { " Faint: first range." }
    </p>
    if console.is_over { <Outcome tally={@tally}/> }
  </section>
}

view Filings() {
  <div class="filings">
    for receipt in console.receipts key receipt.filing.number { <FilingRow receipt={receipt}/> }
    if console.now < console.rush_start {
      <div class="waiting">
        <p class="muted">"The rush comes in the last ten seconds."</p>
        <button on.click={console.go_to_rush()}>"Skip to the rush"</button>
      </div>
    }
  </div>
}

view FilingRow(receipt: Receipt) {
  live remark = if receipt.is_miscalled() { ", miscalled" } else { "" }

  <button
    class="plain filing"
    class.miscalled={receipt.is_miscalled()}
    aria-label="{receipt.title}: {receipt.current_verdict().label}{@remark}"
    on.click={console.show(:receipt(receipt))}
  >
    <span class="title">
      if receipt.is_miscalled() { "✕ {receipt.title}" } else { {receipt.title} }
    </span>
    <FilingTrack receipt={receipt}/>
  </button>
}

view Outcome(tally: Tally) {
  live drill = console.replay.drill
  live untouched = tally_of(receipts_of(Replay(@drill, night_end).night))

  <div role="status">
    <p id="outcome">
      "The night is over, with {summary(tally)}."
      if not console.replay.moves.is_empty() { " Had you done nothing: {summary(@untouched)}." }
    </p>
    if tally.uncertain > 0 or tally.miscalled > 0 {
      <p id="suggestion" class="muted">
        "Repair any faults, and “Review verdicts” (R) may settle some of them."
      </p>
    }
  </div>
}

fn summary(tally: Tally) -> Text {
  "{tally.uncertain} too close to call and {tally.miscalled} miscalled"
}
