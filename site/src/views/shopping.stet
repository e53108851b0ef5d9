// The shopping list, and the rest of the episode's bill.
import fields
import extra/data_table
import ../format
import ../game
import ../rules/bill { Purchase }
import ./ledger { Entry, Ledger }

data Line { name: Text, needed: Text, in_larder: Text, packs: Text, cost: Int }

pub Line is fields.Fields

fn line_for(purchase: Purchase) -> Line {
  ingredient = purchase.ingredient
  Line {
    name: ingredient.label,
    needed: format.amount(purchase.needed, ingredient),
    in_larder: if purchase.in_larder == 0 {
      "–"
    } else {
      format.amount(purchase.in_larder, ingredient)
    },
    packs: if purchase.packs() == 0 {
      "–"
    } else {
      "{purchase.packs()} × {format.amount(ingredient.pack, ingredient)}"
    },
    cost: purchase.cost(),
  }
}

pub view Shopping() {
  live bill = game.draft.bill
  live lines = @bill.purchases.filter(purchase => purchase.needed > 0).map(line_for)
  live columns = [
    data_table.column("name", "Ingredient"),
    data_table.column("needed", "Needed", sortable: false, numeric: true),
    data_table.column("in_larder", "Larder", sortable: false, numeric: true),
    data_table.column("packs", "Buy", sortable: false, numeric: true),
    data_table.column("cost", "Cost"),
  ]
  live table = data_table.table(@lines, line => line.name, @columns, default_sort: "-cost")
  live unused = @bill.purchases.filter(purchase => purchase.needed == 0 and purchase.in_larder > 0)

  <Ledger
    total="To pay when you go on air"
    entries={[
      Entry { label: "Ingredients", pence: @bill.groceries() },
      Entry { label: "Assistants", pence: @bill.wages() },
      Entry { label: "New ovens", pence: @bill.new_ovens() },
    ]}
  />
  <p class="note">
    "This covers what's cooked on air, and every copy in full. The shop sells whole packs, and leftovers that keep go in the larder."
  </p>
  <data_table.Table
    class="shopping"
    table={@table}
    label="Shopping list"
    empty="There's nothing to buy yet."
    cards={false}
  >
    view cell(line, field) {
      if field == "cost" { {format.pounds(line.cost)} } else { {@table.cell_text(line, field)} }
    }
  </data_table.Table>
  if not @unused.is_empty() {
    <p id="unused" class="note">
      "Also in the larder: "
      {
        @unused
          .map(
            it => "{it.ingredient.label.lower_ascii()} ({format.amount(it.in_larder, it.ingredient)})"
          )
          .join(", ")
      }
    </p>
  }
}
