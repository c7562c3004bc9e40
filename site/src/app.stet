import widgets/toasts
import widgets/tooltips
import ./console
import ./views/docket { Docket }
import ./views/drift_chart { shared_reach }
import ./views/drill_picker { DrillPicker }
import ./views/logbook { Logbook }
import ./views/receipt_dialog { ReceiptDialog }
import ./views/server_card { ServerCard }
import ./views/sources { Sources }
import ./views/transport { Transport }
import ./views/verdicts { Verdicts }

view Page() {
  live reach = shared_reach(console.replay.night.stations)

  <main class="dark">
    <header>
      <hgroup>
        <h1>"Which Clock Is Right"</h1>
        <p>
          "Three court servers stamp filings that are due at midnight. Only you can see the true time."
        </p>
      </hgroup>
    </header>
    <DrillPicker/>
    <Transport/>
    <div class="servers">
      for station in console.replay.night.stations {
        <ServerCard station={station} reach={@reach}/>
      }
    </div>
    <div class="pair">
      <Sources/>
      <Verdicts/>
    </div>
    <div class="pair">
      <Docket/>
      <Logbook/>
    </div>
    if console.overlay is some(:receipt(receipt)) {
      <ReceiptDialog receipt={receipt} on.close={console.show(none)}/>
    }
    <toasts.ToastList/>
    <tooltips.Tooltips/>
  </main>
}
