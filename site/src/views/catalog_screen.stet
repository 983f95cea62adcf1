// Every finished shell, and the families that are still to be found.
import extra/data_table { DataTable, FilterOption }
import ../keeper
import ../rules/catalog { Listing, listing_of }
import ../rules/family { Family }
import ../rules/repeat { fewest_rows }
import ../rules/snail { Snail }
import ../screens
import ./picture { Picture }
import ./shelf { Thumbnail }

const sample_rows = 44

pub view CatalogScreen() {
  live listings = keeper.adults.reversed().map(listing_of)
  live found = Set.of(@listings.map(listing => listing.family)).size

  <hgroup>
    <h2>"Families"</h2>
    <p id="found">"{@found} of {Family.all.size} found"</p>
  </hgroup>
  <ul class="families">
    for family in Family.all {
      <FamilyCard family={family} members={@listings.filter(listing => listing.family == family)}/>
    }
  </ul>
  <hgroup>
    <h2>"Finished shells"</h2>
    <p>
      "A repeat is named only if it matches cell for cell, twice over, for {fewest_rows} rows or more."
    </p>
  </hgroup>
  <ShellTable listings={@listings}/>
}

view FamilyCard(family: Family, members: [Listing]) {
  <li class="panel">
    if members.first() is some(newest) and keeper.find(newest.id) is some(snail) {
      <Sample snail={snail}/>
    } else {
      <div class="unknown" aria-hidden="true">"?"</div>
    }
    <b>{family.label}" "<span class="muted">"{members.size}"</span></b>
    <small class="muted">{family.hint}</small>
  </li>
}

view Sample(snail: Snail) {
  live rows = snail.shell().rows

  <Picture
    subject={:unrolled(@rows[@rows.size - sample_rows..], snail.egg.looks)}
    aria-label="Part of {snail.name()}'s shell"
  />
}

view ShellTable(listings: List<Listing>) {
  live families = Family.all.map(family => FilterOption { value: family.name, label: family.label })
  live columns = [
    data_table.column("name", "Snail"),
    data_table.column("family", "Family", options: @families),
    data_table.column("period", "Repeat", cell_class: "wrap", also_shows: ["verdict"]),
    data_table.column("rule", "Table"),
    data_table.column("generation", "Generation"),
  ]
  live table = data_table.table(listings, listing => "{listing.id}", @columns)

  <DataTable table={@table} label="Finished shells">
    view cell(listing, field) {
      match field {
        "name" => if keeper.find(listing.id) is some(snail) { <SnailLink snail={snail}/> }
        "period" => "{listing.verdict}"
        else => "{@table.cell_text(listing, field)}"
      }
    }
  </DataTable>
}

view SnailLink(snail: Snail) {
  fn visit() {
    keeper.choose(snail.id)
    screens.jump_to(:tank)
  }

  <button class="plain snail" on.click={visit()}>
    <Thumbnail snail={snail} size={112}/>{snail.name()}
  </button>
}
