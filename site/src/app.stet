import icons { Icon }
import widgets/shortcuts
import widgets/toasts
import widgets/tooltips
import ./console
import ./keys
import ./views/docket { Docket }
import ./views/drift_chart { shared_half_height }
import ./views/drill_picker { DrillPicker }
import ./views/help { Help }
import ./views/logbook { Logbook }
import ./views/receipt_dialog { ReceiptDialog }
import ./views/server_card { ServerCard }
import ./views/sources { Sources }
import ./views/transport { Transport }
import ./views/verdicts { Verdicts }

view Page() {
  var listener = shortcuts.Listener()
  live chart_half_height = shared_half_height(console.replay.night.stations)

  <main
    class="dark"
    on.keydown={if @listener.press(event, keys.commands) is some(id) { keys.run(id) }}
  >
    <header>
      <hgroup>
        <h1>"Which Clock Is Right"</h1>
        <p>
          "Three court servers stamp filings that are due at midnight. Only you can see the true time."
        </p>
      </hgroup>
      <button class="ghost" on.click={console.show(:help)}>
        <Icon name={icons.book_open}/>"How it works"
      </button>
    </header>
    <DrillPicker/>
    <Transport/>
    <div class="servers">
      for station in console.replay.night.stations {
        <ServerCard station={station} chart_half_height={@chart_half_height}/>
      }
    </div>
    <div class="pair">
      <Sources/>
      <Verdicts/>
    </div>
    <div class="pair">
      <Docket/>
      <Logbook/>
    </div>
    <Overlay/>
    <toasts.ToastList/>
    <tooltips.Tooltips/>
  </main>
}

view Overlay() {
  shown = console.overlay else return

  match shown {
    :help => <Help on.close={console.show(none)}/>
    :receipt(receipt) => <ReceiptDialog receipt={receipt} on.close={console.show(none)}/>
  }
}
