// The filings as a clerk would want them: in a table to search, sort and filter.
import browser
import fields
import icons { Icon }
import extra/data_table { FilterOption, column }
import ../console
import ../format
import ../report { report_of }
import ../sim/receipt { Receipt }

// What a review has made of a filing's first verdict.
table Revision | label: Str {
  changed      | "Changed"
  unchanged    | "Unchanged"
  unreviewed   | "Not reviewed"
}

data Entry {
  number: Int,
  title: Text,
  server: Text,
  stamp: Int,
  earliest: Int,
  verdict: Text,
  change: Text,
  remark: Text,
  review: Text,
}

Entry is fields.Fields

fn entry_for(receipt: Receipt) -> Entry {
  Entry {
    number: receipt.filing.number,
    title: receipt.title,
    server: receipt.office.label,
    stamp: receipt.filing.stamp,
    earliest: receipt.current_range().earliest,
    verdict: receipt.current_verdict().label,
    change: if receipt.is_changed() { "changed" } else { "" },
    remark: if receipt.is_miscalled() { "miscalled" } else { "" },
    review: revision_of(receipt).label,
  }
}

fn revision_of(receipt: Receipt) -> Revision {
  if receipt.review is none { return :unreviewed }
  if receipt.is_changed() { :changed } else { :unchanged }
}

fn download_report() {
  Files.download(File([report_of(console.receipts)], "filings-report.csv", type: "text/csv"))
}

pub view Docket() {
  live columns = [
    column("number", "No.", hidden: true, searchable: false),
    column("title", "Filing", cell_class: "card-top"),
    column("server", "Server", filter: true),
    column("stamp", "Stamped", searchable: false),
    column("earliest", "Possible times", searchable: false),
    column("verdict", "Verdict", filter: true, cell_class: "card-top", also_shows: [
      "change", "remark",
    ]),
    column(
      "review",
      "Review",
      options: Revision.all.map(it => FilterOption { value: it.label, label: it.label }),
      hidden: true,
      searchable: false,
    ),
  ]
  live entries = console.receipts.map(entry_for)
  live table =
    data_table.table(@entries, entry => "{entry.number}", @columns, default_sort: "-number")

  <section id="docket" class="panel">
    <header>
      <h2>"Docket"</h2>
      <button class="small" on.click={download_report()}>
        <Icon name={icons.download}/>"Download report"
      </button>
    </header>
    <data_table.Toolbar table={@table}/>
    <div class="frame">
      <data_table.Table
        table={@table}
        class="rows"
        label="Docket"
        empty="Nothing has been filed yet."
      >
        view cell(entry, field) {
          if console.receipts.get(entry.number - 1) is some(receipt) {
            <Cell receipt={receipt} field={field} text={@table.cell_text(entry, field)}/>
          }
        }
      </data_table.Table>
      <div class="gauge" aria-hidden="true">
        <p class="more caption">
          <Icon name={icons.arrow_up_down}/>"Scroll the list to see the rest."
        </p>
      </div>
    </div>
    <data_table.Footer table={@table}/>
  </section>
}

view Cell(receipt: Receipt, field: Str, text: Str) {
  live possible = receipt.current_range()

  match field {
    "title" => <button class="link" on.click={console.show(:receipt(receipt))}>{text}</button>
    "stamp" => <span class="stamp digits">{format.to_milli(receipt.filing.stamp)}</span>
    "earliest" => <span class="times digits">
      "{format.to_milli(@possible.earliest)} – {format.to_milli(@possible.latest)}"
    </span>
    "verdict" => <span class="verdict called-{receipt.current_verdict().name}">
      {text}
      if receipt.is_changed() { <span class="changed">", changed"</span> }
      if receipt.is_miscalled() { <span class="miscalled">", miscalled"</span> }
    </span>
    else => "{text}"
  }
}
