// Every dog that the farm has had, with her results and each ewe's record with her.
import fields
import extra/data_table
import widgets/dialog
import widgets/tabs
import ./home
import ./numbers { ordinal }
import ./portrait { EwePortrait }
import ./rules/dog { Dog }
import ./rules/ewe { Ewe }
import ./rules/farm { Open }
import ./session

data Entry { ewe: Ewe, gave_way: Int, stood_firm: Int, called_off: Int, defiance: Int }
Entry is fields.Fields

// In the middle of an outing, the book already has that outing's standoffs.
live flock = session.run?.scene.flock else home.farm.flock
live dogs = home.farm.dogs()

fn entries_for(year: Int) -> List<Entry> {
  Ewe.all.map(ewe => {
    record = @flock.record(ewe, year)
    Entry {
      ewe,
      gave_way: record.gave_way,
      stood_firm: record.stood_firm,
      called_off: record.called_off,
      defiance: record.defiance,
    }
  })
}

fn standing_of(dog: Dog) -> Text {
  match home.farm.standing_of(dog) {
    :pup => "{dog.name} is this year's pup."
    :in_work => "{dog.name} is in work."
    :retired => "{dog.name} is retired."
  }
}

// There's none until her trial is closed.
fn trial_of(dog: Dog) -> Text? {
  career = try home.farm.careers.get(dog.year - 1)
  points =
    career.score else return "{dog.name} didn't pen the flock at the trial in year {dog.year}."
  "{dog.name} came {ordinal(home.farm.place_in(:trial, dog.year, points))} in year {dog.year}, with {points} points."
}

fn result_of(open: Open) -> Text {
  points = open.score else return "In the Open of year {open.year} she had no points and no place."
  place = ordinal(home.farm.place_in(:open, open.year, points))
  "In the Open of year {open.year} she came {place}, with {points} points."
}

pub view FlockBook(on.close) {
  var year = @dogs.size

  <dialog.Dialog class="book" aria-label="Flock book" on.close={on.close()}>
    <header><h2>"Flock book"</h2><button on.click={on.close()}>"Close"</button></header>
    if @dogs.get(@year - 1) is some(dog) {
      <tabs.Tabs
        id="dogs"
        aria-label="Dogs"
        items={@dogs.map(it => it.year)}
        selected={@year}
        on.select={@year = value}
      >
        view label(tab) { {@dogs.get(tab - 1)?.name else ""} }
      </tabs.Tabs>
      <tabs.Panel id="dogs">
        <ul class="career">
          <li><strong>{standing_of(dog)}</strong></li>
          if trial_of(dog) is some(trial) { <li>{trial}</li> }
          for open in home.farm.opens.filter(it => it.dog_year == dog.year) key open.year {
            <li>{result_of(open)}</li>
          }
        </ul>
        <p class="hint">"Each ewe keeps a separate score with each dog."</p>
        <Records entries={entries_for(dog.year)}/>
      </tabs.Panel>
    } else {
      <p class="hint">"Once you've kept a pup, each ewe's standoffs with her are written here."</p>
    }
  </dialog.Dialog>
}

view Records(entries: List<Entry>) {
  live columns = [
    data_table.column("ewe", "Ewe"),
    data_table.column("gave_way", "Gave way", width: 104, numeric: true),
    data_table.column("stood_firm", "Stood firm", width: 104, numeric: true),
    data_table.column("called_off", "Called off", width: 104, numeric: true),
    data_table.column("defiance", "Defiance", width: 104, numeric: true),
  ]
  live table = data_table.table(entries, entry => entry.ewe.name, @columns, is_paged: false)

  <data_table.Table table={@table} label="Standoffs" class="records">
    view cell(entry, field) {
      if field == "ewe" {
        <div class="who">
          <EwePortrait ewe={entry.ewe}/><div>{entry.ewe.label}<small>{entry.ewe.about}</small></div>
        </div>
      } else {
        <span class="figure">{@table.cell_text(entry, field)}</span>
      }
    }
  </data_table.Table>
}
