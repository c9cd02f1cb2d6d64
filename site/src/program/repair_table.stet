// The table that a year's jobs and its list for deferral are both shown in.
import fields
import extra/data_table { Query }
import ../rules/defect { Defect, Urgency }
import ../screens
import ../urgency_label { UrgencyLabel }
import ../wording { pounds }

// A row needs only the sums that its table shows. Any `part` is shown beside the title.
pub data Row {
  number: Int,
  title: Text,
  urgency: Urgency,
  part: Text? = none,
  work: Int = 0,
  access: Int = 0,
  total: Int = 0,
  saving: Int = 0,
}

pub Row is fields.Fields

pub fn Row.new(defect: Defect) -> Row {
  Row { number: defect.number, title: defect.title, urgency: defect.urgency }
}

// The columns of pounds, each named as its field is in a Row.
pub table Sum | heading: Str {
  work        | "Work"
  access      | "Scaffold share"
  total       | "Total"
  saving      | "Saves"
}

pub view RepairTable(label: Str, rows: List<Row>, sums: List<Sum>, is_sortable: Bool) {
  var sort = ""

  // The rows are all on one page, so that they can be seen to add up.
  live query = Query { sort: @sort, page_size: rows.size }

  live columns = [
    data_table.column("number", "No.", sortable: is_sortable),
    data_table.column("title", "Repair", sortable: is_sortable, cell_class: "wrap"),
    data_table.column("urgency", "Urgency", sortable: is_sortable),
  ] + sums.map(sum => data_table.column(sum.name, sum.heading, sortable: is_sortable))
  live table =
    data_table.table(rows, row => "{row.number}", @columns, @query, on.query: @sort = value.sort)

  <data_table.Table table={@table} label={label}>
    view cell(row, field) {
      match field {
        "title" => <span>
          <button class="plain repair" on.click={screens.take_up(row.number)}>{row.title}</button>
          if row.part is some(part) { <small class="part">{part}</small> }
        </span>
        "urgency" => <UrgencyLabel urgency={row.urgency}/>
        "work" => "{pounds(row.work)}"
        "access" => "{pounds(row.access)}"
        "total" => <strong>{pounds(row.total)}</strong>
        "saving" => "{pounds(row.saving)}"
        else => "{row.number}"
      }
    }
  </data_table.Table>
}
