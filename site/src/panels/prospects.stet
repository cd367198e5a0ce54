// How a dog would fare against a ewe, and how they have fared so far.
import fields
import extra/data_table
import ../home
import ../portrait { EwePortrait }
import ../rules/dog { Dog }
import ../rules/ewe { Ewe }
import ../rules/field { Lot, lot_of }
import ../rules/standoff { odds_against }
import ../words { tally }

pub view Prospect(ewe: Ewe, dog: Dog, ...span) {
  record = home.farm.flock.record(ewe, dog.year)
  odds = odds_against(dog, ewe, record.defiance)

  <span class="odds odds-{odds.name}" ...>{odds.label}</span>
  <small>
    if tally(record).is_empty() { "No standoffs yet" }
    for count in tally(record) { <span class="count">{count}</span> " " }
  </small>
}

data Row { ewe: Ewe, lot: Lot }
Row is fields.Fields

// The dogs who could run the Open, side by side. Each one's column is named by her year.
pub view OpenProspects(dogs: List<Dog>) {
  live rows =
    Ewe.all.map(ewe => Row { ewe, lot: lot_of(ewe, :open) }).sorted_by(row => Int(row.lot))
  live columns = [data_table.column("ewe", "Ewe and lot", sortable: false)]
    + dogs.map(dog => data_table.column("{dog.year}", dog.name, sortable: false, has_data: false))
  live table = data_table.table(@rows, row => row.ewe.name, @columns, is_paged: false)

  <data_table.Table table={@table} label="Odds" class="prospects" cards={false}>
    view cell(row, field) {
      if dogs.first_where(dog => "{dog.year}" == field) is some(dog) {
        <div class="prospect"><Prospect ewe={row.ewe} dog={dog}/></div>
      } else {
        <div class="who">
          <EwePortrait ewe={row.ewe}/>
          <div><strong>{row.ewe.label}</strong><small>{row.lot.label}</small></div>
        </div>
      }
    }
  </data_table.Table>
}
