// The nights that there are to choose from. They share their filings, and differ in their faults.
import ./action { Action }
import ./station { Office }

pub data Cue { at: Int, action: Action }

pub table Drill | label: Str {
  one_liar      | "One liar"
  slow_network  | "Slow network"
  blackout      | "Blackout"
  conspiracy    | "Conspiracy"
  runaway       | "Runaway clock"
  calm          | "Calm night"
}

pub table briefing(drill: Drill) -> Str {
  :one_liar     => "Someone spoofed the roof GPS, and the other four sources outvoted it. How many liars does it take to fool the court?"
  :slow_network => "Three sources began to answer slowly, which makes them vague. Would the court be surer without some of them?"
  :blackout     => "Three sources vanished, and two of five is no majority. Remove dead sources before the uncertainty swallows midnight."
  :conspiracy   => "Three sources told the same lie, so the honest two were rejected. Remove liars before timely filings are called late."
  :runaway      => "Criminal's clock jumped ahead, and does so again at 23:59:52. Watch it run slow to get back, or set it before midnight."
  :calm         => "Nothing goes wrong tonight unless you make it. How close to midnight can you file and still be surely on time?"
}

// All that happens in this drill if the technician does nothing.
pub fn Drill.cues(self) -> List<Cue> {
  claim every cue in result { cue.action is not :set_clock(_) }

  @faults() + docket
}

fn Drill.faults(self) -> List<Cue> {
  match self {
    :one_liar => [cue(-200_000, :set_lie(:gps, 1200))]
    :slow_network => [
      cue(-210_000, :set_lagging(:pool, true)),
      cue(-204_000, :set_lagging(:state, true)),
      cue(-198_000, :set_lagging(:lab, true)),
    ]
    :blackout => [
      cue(-222_000, :set_silent(:pool, true)),
      cue(-217_000, :set_silent(:state, true)),
      cue(-212_000, :set_silent(:lab, true)),
    ]
    :conspiracy => [
      cue(-210_000, :set_lie(:pool, 1200)),
      cue(-200_000, :set_lie(:state, 1200)),
      cue(-190_000, :set_lie(:lab, 1200)),
    ]
    :runaway => [cue(-190_000, :jump(:criminal)), cue(-8000, :jump(:criminal))]
    :calm => []
  }
}

fn cue(at: Int, action: Action) -> Cue { Cue { at, action } }

fn filing(at: Int, office: Office, title: Str) -> Cue { cue(at, :file(office, title)) }

// Lawyers being lawyers, most of the night's filings come in its last seconds.
const docket: List<Cue> = [
  filing(-228_400, :civil, "Abara v. Northgate Rail"),
  filing(-207_150, :appeals, "In re Whitlock Estate"),
  filing(-186_700, :criminal, "State v. Dunmore"),
  filing(-141_300, :civil, "Pike v. Harbor Mutual"),
  filing(-92_850, :appeals, "Osei v. Water Board"),
  filing(-41_600, :criminal, "State v. Lindqvist"),
  filing(-9300, :civil, "Marsh v. Tolliver"),
  filing(-1650, :appeals, "Quill Press v. Ames"),
  filing(-1150, :civil, "Nakamura v. Fenwick"),
  filing(-800, :appeals, "In re Calloway Mills"),
  filing(-560, :civil, "Reyes v. Bright Dairy"),
  filing(-380, :criminal, "State v. Okafor"),
  filing(-60, :civil, "Hale v. Meridian Bank"),
  filing(70, :appeals, "Voss v. City of Alder"),
  filing(400, :criminal, "State v. Brandt"),
  filing(690, :civil, "Iyer v. Stonebridge"),
  filing(1100, :criminal, "State v. Moreau"),
  filing(1600, :appeals, "In re Juniper Trust"),
  filing(8200, :civil, "Tardy v. Swift Freight"),
]
