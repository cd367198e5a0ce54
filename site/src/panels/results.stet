// The judge's card and the placings, after the trial or the Open.
import extra/data_table
import ../home
import ../numbers { ordinal }
import ../rules/calendar { has_open }
import ../rules/judge { Heading, Placing, advice, full_marks, marks, placings, score }
import ../rules/run { Run }
import ../session
import ./fetch_ending { FetchEnding }
import ./standoffs { Standoffs }

pub view Results(run: Run) {
  name = run.scene.dog.name

  <div class="sheet">
    if score(run) is some(points) {
      place = home.farm.place_in(run.scene.field, home.farm.year(), points)
      <div class="prize">
        <div class="rosette place-{place}"><span>{ordinal(place)}</span></div>
        <FetchEnding run={run}/>
      </div>
      <h3>"The judge's card " <small class="total">"{points} points out of 100"</small></h3>
      <dl class="lessons marks">
        for heading in Heading.all {
          awarded = marks(run.scene, heading)
          <div>
            <dt>
              {heading.label} " " <small>"A good dog {heading.wants}."</small>
              if advice(heading, awarded, run.scene.dog.training) is some(skill) {
                " " <small class="work-on">"Work on her {skill.name}."</small>
              }
            </dt>
            <dd>"{awarded}/{full_marks}"</dd>
          </div>
        }
      </dl>
    } else {
      <FetchEnding run={run}/>
      <p>
        "The judge gives no points unless every sheep is inside."
        if run.scene.field == :trial {
          " The flock will remember {name}, but her pups start afresh."
        }
      </p>
    }
    <Placings
      rows={placings(name, score(run), home.farm.rivals_in(run.scene.field, home.farm.year()))}
    />
    <Standoffs scene={run.scene}/>
  </div>
  <footer>
    <button class="primary" on.click={session.close()}>
      if run.scene.field == :trial and has_open(home.farm.year()) {
        "On to the Open"
      } else {
        "Raise a pup of {home.farm.dogs().last()?.name else name}'s"
      }
    </button>
  </footer>
}

view Placings(rows: List<Placing>) {
  live columns = [
    data_table.column("place", "Place", sortable: false, width: 64),
    data_table.column("dog", "Dog", sortable: false, width: 104),
    data_table.column("farm", "Farm", sortable: false),
    data_table.column("score", "Points", sortable: false, width: 72, numeric: true),
  ]
  live table = data_table.table(rows, row => row.farm, @columns, is_paged: false)

  <data_table.Table table={@table} label="Placings" class="placings" cards={false}>
    view cell(row, field) {
      words = match field {
        "place" => row.place.map(ordinal) else "–"
        "score" => row.score.map(points => "{points}") else "None"
        else => @table.cell_text(row, field)
      }

      <span class.ours={row.is_ours}>{words}</span>
    }
  </data_table.Table>
}
