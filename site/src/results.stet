// The table of a finished race.
import fields
import extra/data_table { column }
import ./count { Count }
import ./editor
import ./meadow { LaneTag }
import ./pictures/runners { Tag }
import ./racing
import ./rotation { Fall }
import ./standings { Finisher, Standing }
import ./thumbnail { Thumbnail }
import ./wording { meters_text }

// A row is only its position, since the table neither sorts nor searches.
data Row { index: Int }
Row is fields.Fields

const columns = [
  ("place", "Place"), ("design", "Design"), ("distance", "Distance"), ("aloft", "Aloft"),
] + Fall.all.map(fall => (fall.name, fall.label))

pub view Results() {
  if racing.results is some(standings) {
    <Table key={racing.races_started} standings={standings}/>
  }
}

view Table(standings: List<Standing>) {
  live rows = List.filled_by(standings.size, index => Row { index })
  live table = data_table.table(
    @rows,
    row => "{row.index}",
    columns.map(((field, label)) => column(field, label, sortable: false, has_data: false)),
  )

  <data_table.Table table={@table} label="Results" cards={false} class="results">
    view cell(row, field) {
      <Cell standing={standings[row.index]} field={field}/>
    }
  </data_table.Table>
}

view Cell(standing: Standing, field: Str) {
  figures = standing.finisher.figures

  if Fall.from_name(field) is some(fall) {
    <Count fall={fall} count={figures.percents[Int(fall)]} unit="%"/>
  } else {
    match field {
      "place" => <strong>"{standing.place}"</strong>
      "design" => <Recall finisher={standing.finisher}/>
      "distance" => {
        <strong>"{meters_text(figures.distance)} m "</strong>
        <small>"{meters_text(figures.shortest)} to {meters_text(figures.farthest)} m"</small>
      }
      else => "{figures.tenths_aloft / 10}.{figures.tenths_aloft % 10} s"
    }
  }
}

// A picture of the design that raced, which puts a copy of it on the workbench.
view Recall(finisher: Finisher) {
  <button
    class="plain entrant"
    aria-label="Edit a copy of {Tag.all[finisher.lane].letter}, {finisher.name}, {finisher.design.nut} mg"
    data-tip="Edit a copy"
    on.click={editor.load(finisher.design)}
  >
    <LaneTag lane={finisher.lane}/>
    <Thumbnail seed={finisher.design}/>
    <span>"{finisher.name} " <small>"{finisher.design.nut} mg"</small></span>
  </button>
}
