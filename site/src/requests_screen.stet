// Every request, open or closed, to search and to sort.
import fields
import locale
import messages
import time { Date }
import extra/data_table { DataTable, FilterOption }
import ../../src/requests { Request }
import ./layout { Shell }
import ./request_labels { kind_name }
import ./verdict { Status, StatusBadge, status_of }

table Say     | text: Literal? {
  title       | `All requests`
  child       | `Child`
  kind        | `What's needed`
  family      | `Family`
  asked_on    | `Asked on`
  status      | `Status`
  trip        | `Trip`
  no_requests | `Nobody has asked for anything yet.`
}

Say is translated

data Row {
  id: Text,
  child: Text,
  kind: Text,
  family: Text,
  asked_on: Date,
  status: Status,
  trip: Date?,
}

Row is fields.Fields

fn Row.new(request: Request) -> Row {
  Row {
    id: request.id,
    child: request.details.child,
    kind: kind_name(request.details.kind),
    family: request.family,
    asked_on: request.asked_on,
    status: status_of(request.outlook),
    trip: request.outlook.trip(),
  }
}

view RequestsScreen() at "/requests" in Shell {
  live listed = await Server.requests.list()
  live rows = @listed.reversed().map(request => Row(request))
  live statuses =
    Status.all.map(status => FilterOption { value: status.name, label: status.label() })
  live columns = [
    data_table.column("child", say(:child)),
    data_table.column("kind", say(:kind)),
    data_table.column("family", say(:family), filter: true),
    data_table.column("asked_on", say(:asked_on)),
    data_table.column("status", say(:status), options: @statuses),
    data_table.column("trip", say(:trip)),
  ]
  live table = data_table.table(@rows, row => row.id, @columns)

  <title>{say(:title)}</title>
  <header><h1>{say(:title)}</h1></header>
  <DataTable table={@table} label={say(:title)} empty={say(:no_requests)}>
    view cell(row, field) {
      match field {
        "child" => <a class="row-link" href="/requests/{row.id}">{row.child}</a>
        "status" => <StatusBadge status={row.status}/>
        "asked_on" => "{locale.date(row.asked_on)}"
        "trip" => if row.trip is some(day) { {locale.date(day)} }
        else => "{@table.cell_text(row, field)}"
      }
    }
  </DataTable>
}
