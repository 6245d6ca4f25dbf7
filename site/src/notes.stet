// The field notes, which are a table of how each toss fell.
import fields
import extra/data_table { column }
import ./count { Count }
import ./editor
import ./outdoors
import ./thumbnail { Thumbnail }
import ./toss { Toss }

data Note { number: Int, whirl: Int, flutter: Int, dive: Int, seconds: F64 }
Note is fields.Fields

fn Note.new(toss: Toss) -> Note {
  Note {
    number: toss.number,
    whirl: toss.count(:whirl),
    flutter: toss.count(:flutter),
    dive: toss.count(:dive),
    seconds: toss.longest_seconds(),
  }
}

pub view Notes() {
  live notes = outdoors.sky.tosses.map(toss => Note(toss)).reversed()
  live columns = [
    column("number", "Toss"),
    column("whirl", "Whirl", sortable: false, numeric: true),
    column("flutter", "Flutter", sortable: false, numeric: true),
    column("dive", "Dive", sortable: false, numeric: true),
    column("seconds", "Longest", numeric: true),
  ]
  live table = data_table.table(@notes, note => "{note.number}", @columns)

  <data_table.Table
    table={@table}
    label="Field notes"
    empty="Toss some seeds, and their falls will be noted here."
    cards={false}
    class="notes"
  >
    view cell(note, field) {
      match field {
        "number" => <Recall number={note.number}/>
        "whirl" => <Count fall={:whirl} count={note.whirl}/>
        "flutter" => <Count fall={:flutter} count={note.flutter}/>
        "dive" => <Count fall={:dive} count={note.dive}/>
        else => "{note.seconds.to_fixed(1)} s"
      }
    }
  </data_table.Table>
}

// A picture of the design that was thrown, which puts a copy of it back on the workbench.
view Recall(number: Int) {
  live thrown = outdoors.sky.design_of(number)

  if @thrown is some(seed) {
    <button
      class="plain recall"
      aria-label="Edit a copy of toss {number}"
      data-tip="Edit a copy"
      on.click={editor.load(seed)}
    >
      <span>"{number}"</span>
      <Thumbnail key={number} seed={seed}/>
      <small>"{seed.nut} mg"</small>
    </button>
  }
}
