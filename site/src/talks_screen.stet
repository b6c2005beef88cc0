// Every talk that the club has heard.
import locale
import extra/data_table { DataTable }
import ../../src/talks
import ./layout { Named, Shell }
import ./talk_parts { belongs_to_meeting, card_count }

view TalksScreen() at "/talks" in Shell {
  live all_talks = await Server.talks.all()
  live columns = [
    data_table.column("title", "Talk", cell_class: "wrap"),
    data_table.column("speaker", "Speaker", filter: true),
    data_table.column("opened_at", "Date"),
    data_table.column("card_count", "Cards"),
  ]
  live table = data_table.table(@all_talks, talk => talk.id, @columns, default_sort: "-opened_at")

  <title>"Talks"</title>
  <h1>"Talks"</h1>
  <DataTable table={@table} label="Talks" empty="Nobody has spoken yet.">
    view cell(talk, field) {
      match field {
        "title" => {
          <a class="row-link" href="/talks/{talk.id}">{talk.title}</a>
          if talk.is_open { " " <span class="badge success">"Open"</span> }
        }
        "speaker" => <Named name={talk.speaker}/>
        "opened_at" => "{locale.moment_date(talk.opened_at)}"
        "card_count" if belongs_to_meeting(talk) => "{card_count(talk)}"
        else => "{@table.cell_text(talk, field)}"
      }
    }
  </DataTable>
}
