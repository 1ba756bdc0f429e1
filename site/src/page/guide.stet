// A dialog with each mineral's rules, the clues to their order, and an account of every unit that
// was poured.
import fields
import extra/data_table { column }
import widgets/dialog
import ../census { Census }
import ../rules/ingredients { Ingredient }
import ../rules/minerals { Mineral, recipe }

table appearance(mineral: Mineral) -> Str {
  :olivine     => "Vivid, pointed and cracked"
  :augite      => "Eight sides, with lines that cross squarely"
  :hornblende  => "Diamonds, green through one filter"
  :biotite     => "Speckled tablets, brown through one filter"
  :plagioclase => "Gray stripes"
  :microcline  => "Gray tartan"
  :muscovite   => "Thin, brilliant flakes"
  :quartz      => "Smooth gray, usually in the gaps"
}

data Entry { name: Text, units: Text, range: Text, needs: Text, look: Text }
Entry is fields.Fields

fn entry_for(mineral: Mineral) -> Entry {
  used = Ingredient.all.filter(ingredient => recipe(mineral).of(ingredient) > 0)
  Entry {
    name: mineral.label,
    units: used
      .map(ingredient => "{recipe(mineral).of(ingredient)} {ingredient.symbol}")
      .join(" + "),
    range: "{mineral.hottest.with_commas()} to {mineral.coldest} °C",
    needs: "{mineral.least_percent}% {mineral.key.symbol}",
    look: appearance(mineral),
  }
}

data Account { name: Text, melt: Text, crystals: Text, poured: Text }
Account is fields.Fields

fn account_for(ingredient: Ingredient, census: Census) -> Account {
  Account {
    name: "{ingredient.label} ({ingredient.symbol})",
    melt: census.in_melt.of(ingredient).with_commas(),
    crystals: census.in_crystals.of(ingredient).with_commas(),
    poured: census.poured.of(ingredient).with_commas(),
  }
}

pub view Guide(census: Census) {
  var is_open = false

  <button on.click={@is_open = true}>"Field guide"</button>
  if @is_open {
    <dialog.Dialog class="guide" aria-label="The minerals" on.close={@is_open = false}>
      <h2>"The minerals" <button class="small" on.click={@is_open = false}>"Close"</button></h2>
      <Entries/>
      <Clues/>
      <h2>"Where every unit is"</h2>
      <Accounts census={census}/>
      <p class="muted">"Even a solid rock keeps a little melt, as a film between its grains."</p>
    </dialog.Dialog>
  }
}

view Clues() {
  <h2>"Clues to which began first"</h2>
  <div class="clues">
    <p>
      <strong>"A face. "</strong>
      "A crystal with room grows flat faces, and a later one has to fit against them. So if the "
      "line where two grains meet follows the faces of just one, that one probably began first."
    </p>
    <p>
      <strong>"An inclusion. "</strong>
      "A crystal can only grow around something that's already there. So a grain that's mostly "
      "enclosed by another probably began first."
    </p>
    <p>
      <strong>"Why shapes can mislead. "</strong>
      "They show which grain reached a place first, and not which began first. An early grain that "
      "grows slowly, or from far off, can wrap around a later one. Two that grow at once may leave "
      "no clue, and melting wears faces away. The quiz scores you only where the shapes point to "
      "the grain that really began first."
    </p>
  </div>
}

view Entries() {
  live entries = data_table.table(Mineral.all.map(entry_for), entry => entry.name, [
    column("name", "Mineral", sortable: false),
    column("units", "Recipe", sortable: false),
    column("range", "Grows from", sortable: false),
    column("needs", "To start", sortable: false),
    column("look", "Look for", sortable: false),
  ])

  <data_table.Table table={@entries} label="Minerals" class="entries"/>
}

view Accounts(census: Census) {
  live rows = Ingredient.all.map(ingredient => account_for(ingredient, census))
  live accounts = data_table.table(@rows, account => account.name, [
    column("name", "Ingredient", sortable: false),
    column("melt", "In melt or glass", sortable: false, numeric: true),
    column("crystals", "In crystals", sortable: false, numeric: true),
    column("poured", "Poured", sortable: false, numeric: true),
  ])

  <data_table.Table table={@accounts} label="Ingredients" class="accounts"/>
}
