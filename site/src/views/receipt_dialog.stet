// Why one filing was called as it was.
import widgets/dialog
import ../format
import ../rules/review { Review }
import ../rules/server { Filing }
import ../rules/span { Span }
import ../rules/verdict { deadline, judge }
import ../sim/receipt { Caution, Receipt }
import ./filing_track { FilingTrack, around_midnight }
import ./marks { Axis }

pub view ReceiptDialog(receipt: Receipt, on.close) {
  live filing = receipt.filing
  live possible = receipt.current_range()
  live overshoot = @possible.overshoot(@filing.stamp)

  <dialog.Dialog aria-label="Receipt" on.close={on.close()}>
    <div class="stack called-{receipt.current_verdict().name}">
      <header>
        <hgroup>
          <h2>{receipt.title}</h2>
          <p>
            "Filing {@filing.number}, taken by {receipt.office.label}"
            if not @filing.was_synchronized { " while unsynchronized" }
          </p>
        </hgroup>
        <strong class="rubber-stamp">{receipt.current_verdict().label}</strong>
      </header>
      <div>
        <div class="picture"><FilingTrack receipt={receipt}/></div>
        <Axis scale={around_midnight} zero="00:00" labels_each_side={2}/>
      </div>
      <dl>
        <Time label="Stamped" time={@filing.stamp}/>
        <Time label="Truly arrived" time={@filing.arrived}/>
        if receipt.review is none {
          <Time label="Earliest possible" time={@possible.earliest}/>
          <Time label="Latest possible" time={@possible.latest}/>
        }
      </dl>
      if receipt.review is some(review) { <Comparison filing={@filing} review={review}/> }
      if receipt.needs(:on_time_in_review) {
        <p class="caution"><strong>"{Caution.on_time_in_review.label}."</strong></p>
      }
      <p class="reason">{reason(@possible)}</p>
      if @overshoot != 0 {
        <p class="overshoot">
          "The stamp is {format.lead(@overshoot)} the range, and the range decides."
        </p>
      }
      if receipt.is_miscalled() {
        <p class="miscalled">
          "That verdict is wrong. A false majority of sources had misled the server."
        </p>
      }
      <button on.click={on.close()}>"Close"</button>
    </div>
  </dialog.Dialog>
}

view Comparison(filing: Filing, review: Review) {
  <dl class="comparison">
    <Finding label="First" possible={filing.first_range}/>
    <Finding label="Reviewed" possible={review.possible}/>
  </dl>
  if review.is_contradicted {
    <p class="contradicted">
      <strong>"Contradicted. "</strong>

      // Only a range that was stretched can overlap the one that it contradicts.
      if review.possible.overlaps(filing.first_range) {
        "The server's look back would make this late, but the filer was told that it was on time, so the range stretches over both."
      } else {
        "The server's look back misses the first range, and is believed alone."
      }
    </p>
  }
}

view Finding(label: Str, possible: Span) {
  live verdict = judge(possible)

  <Time label="{label} earliest" time={possible.earliest}/>
  <Time label="{label} latest" time={possible.latest}/>
  <div class="called-{@verdict.name}">
    <dt class="caption">"{label} verdict"</dt><dd class="verdict">{@verdict.label}</dd>
  </div>
}

view Time(label: Str, time: Int) {
  <div><dt class="caption">{label}</dt><dd class="digits">{format.to_milli(time)}</dd></div>
}

fn reason(possible: Span) -> Text {
  from_earliest = format.length(possible.earliest - deadline)
  from_latest = format.length(possible.latest - deadline)
  match judge(possible) {
    :on_time => "Surely on time: even at its latest, it had {from_latest} to spare."
    :uncertain =>
      "Too close to call: it was anywhere from {from_earliest} early to {from_latest} late."
    :late => "Surely late: even at its earliest, it missed midnight by {from_earliest}."
  }
}
