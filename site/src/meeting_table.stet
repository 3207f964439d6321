// All of a pair's entries.
import calls
import fields
import locale
import time
import extra/data_table
import widgets/dialog
import ../../src/meetings { ListedMeeting, Record }
import ../../src/partners { Partner }
import ./entry_forms { EditEntryDialog }
import ./partner_parts { language_name }

// What the table sorts by.
data Row { id: Text, day: time.Date, first: Int, second: Int, note: Text, is_confirmed: Bool }

Row is fields.Fields

fn Row.new(record: Record) -> Row {
  entry = record.entry
  Row {
    id: record.id,
    day: entry.day,
    first: entry.minutes.first,
    second: entry.minutes.second,
    note: entry.note,
    is_confirmed: record.is_confirmed,
  }
}

pub view MeetingTable(partner: Partner, listed: List<ListedMeeting>) {
  var edited_id = ""
  live by_id = Map.of(listed, it => (it.record.id, it))
  live columns = [
    data_table.column("day", "Day"),
    data_table.column("first", language_name(partner, :first)),
    data_table.column("second", language_name(partner, :second)),
    data_table.column("is_confirmed", "Status"),
    data_table.column("note", "Note", sortable: false, cell_class: "wrap"),
    data_table.actions_column("Actions", width: 160),
  ]
  live table = data_table.table(
    listed.map(it => Row(it.record)),
    row => row.id,
    @columns,
    default_sort: "-day",
  )

  <data_table.Table table={@table} label="Minutes in each language">
    view cell(row, field) {
      meeting = @by_id.get(row.id) else return
      match field {
        "day" => "{locale.date(row.day)}"
        "is_confirmed" => <Status partner={partner} meeting={meeting}/>
        "actions" => <RowButtons meeting={meeting} on.change={@edited_id = row.id}/>
        else => "{@table.cell_text(row, field)}"
      }
    }
  </data_table.Table>
  if @table.page_count > 1 { <data_table.Footer table={@table}/> }
  if @by_id.get(@edited_id) is some(edited) {
    <EditEntryDialog partner={partner} record={edited.record} on.close={@edited_id = ""}/>
  }
}

view Status(partner: Partner, meeting: ListedMeeting) {
  if meeting.record.is_confirmed {
    <span class="status success">"Counted"</span>
  } else {
    <span class="status warning">
      "Waiting for {if meeting.may_confirm { "you" } else { partner.name }}"
    </span>
    if meeting.last_agreed is some(agreed) {
      <small class="muted">" (was {agreed.minutes.first} and {agreed.minutes.second})"</small>
    }
  }
}

view RowButtons(meeting: ListedMeeting, on.change) {
  live decision = calls.deciding_on(meeting.record)
  live day = locale.date(meeting.record.entry.day)

  if meeting.may_delete {
    <button
      class="ghost small"
      aria-label="Delete {@day}"
      on.click={
        if await dialog.confirm(
          "Delete the entry for {@day}?",
          accept: "Delete",
          is_destructive: true,
        ) {
          await Server.meetings.delete(@decision.seen)
        }
      }
    >
      "Delete"
    </button>
  }
  if meeting.may_correct {
    <button class="ghost small" aria-label="Edit {@day}" on.click={on.change()}>"Edit"</button>
  }
}
