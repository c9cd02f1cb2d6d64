// The whole survey as a table, to search, filter and sort.
import fields
import icons { Icon }
import extra/data_table { DataTable, FilterOption }
import ./actions/revision_actions
import ./committee
import ./rules/defect { Defect, Part, Urgency, Worsening }
import ./rules/queue { Status }
import ./rules/revisions { Origin }
import ./screens
import ./survey
import ./urgency_label { UrgencyLabel }
import ./wording { pounds }

// The table sorts by `worsening`, and shows and searches `rate`, which is the same thing in words.
data Row {
  number: Int,
  title: Text,
  mark: Text,
  part: Text,
  height: Int,
  urgency: Urgency,
  worsening: Worsening,
  rate: Text,
  estimate: Int,
  scaffold_alone: Int,
  verdict: Text,
  is_struck_out: Bool,
}

Row is fields.Fields

// A defect that's struck out has no status.
fn row_for(defect: Defect, status: Status?, origin: Origin) -> Row {
  Row {
    number: defect.number,
    title: defect.title,
    mark: wording.mark_of(origin),
    part: defect.part.label,
    height: defect.height,
    urgency: defect.urgency,
    worsening: defect.worsening,
    rate: wording.rate_of(defect.worsening),
    estimate: defect.estimate,
    scaffold_alone: defect.reach().price_alone(),
    verdict: status.map(wording.standing) else "Struck out",
    is_struck_out: status is none,
  }
}

// This is kept here so that a search outlasts a trip to another screen.
var query = data_table.Query {}

fn restore(number: Int) {
  revision_actions.restore(number)
  screens.report_on(number)
}

pub view Register() {
  live urgencies = Urgency.all.map(it => FilterOption { value: it.name, label: it.label })
  live columns = [
    data_table.column("number", "No."),
    data_table.column("title", "Defect", cell_class: "wrap", also_shows: ["mark"]),
    data_table.column("part", "Part", filter: true),
    data_table.column("height", "Height", searchable: false),
    data_table.column("urgency", "Urgency", options: @urgencies),
    data_table.column("worsening", "Worsening", searchable: false, also_shows: ["rate"]),
    data_table.column("estimate", "Estimate", searchable: false),
    data_table.column("scaffold_alone", "Scaffold, if alone", searchable: false),
    data_table.column("verdict", "Verdict", filter: true),
  ]
  live statuses = Map.of(committee.entries, it => (it.defect.number, it.status))
  live origins = Map.of(survey.revisions_in(committee.plan), it => (it.defect.number, it.origin))
  live defects = survey.register_of(committee.plan)
  live table = data_table.table(
    @defects.map(
      it => row_for(it, @statuses.get(it.number), @origins.get(it.number) else :surveyed)
    ),
    row => "{row.number}",
    @columns,
    @query,
    on.query: @query = value,
  )

  <div class="register">
    <header>
      <h2>"Register of defects"</h2>
      <button on.click={screens.show_form(:adding)}><Icon name={icons.plus}/>"Add a defect"</button>
    </header>
    <DataTable table={@table} label="Defects">
      view cell(row, field) {
        match field {
          "title" => <Title row={row}/>
          "height" => "{row.height} m"
          "urgency" => <UrgencyLabel urgency={row.urgency}/>
          "worsening" => "{row.rate}"
          "estimate" => "{pounds(row.estimate)}"
          "scaffold_alone" => "{pounds(row.scaffold_alone)}"
          "verdict" if row.is_struck_out => <span>
            "{row.verdict} "
            <button
              class="link"
              aria-label="Restore No. {row.number}"
              on.click={restore(row.number)}
            >
              "Restore"
            </button>
          </span>
          else => "{@table.cell_text(row, field)}"
        }
      }
    </DataTable>
  </div>
}

view Title(row: Row) {
  <span class="title">
    if row.is_struck_out {
      <s>{row.title}</s>
    } else {
      <button class="plain repair" on.click={screens.take_up(row.number)}>{row.title}</button>
    }
    if not row.mark.is_empty() { " " <span class="badge">{row.mark}</span> }
  </span>
}
