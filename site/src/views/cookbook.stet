// The dialog where dishes are chosen.
import widgets/dialog
import ../art/plates { DishPicture }
import ../format
import ../game
import ../rules/bill { worth_of_copy }
import ../rules/dishes { Base, Dish }
import ./stars { Stars }

pub view Cookbook(on.choose: Dish, on.close) {
  <dialog.Dialog class="cookbook" aria-label="Cookbook" on.close={on.close()}>
    <header>
      <div>
        <h2>"The cookbook"</h2>
        <p class="note">
          "A pastry or sauce that dishes share is made in one batch, and viewers only need to see it once."
        </p>
      </div>
      <button on.click={on.close()}>"Close"</button>
    </header>
    <div class="dishes">
      for dish in Dish.all { <DishCard dish={dish} on.choose={on.choose(dish)}/> }
    </div>
  </dialog.Dialog>
}

view DishCard(dish: Dish, on.choose) {
  live is_unlocked = dish.is_unlocked(game.current.slot())

  <button
    class="plain dish"
    class.locked={not @is_unlocked}
    aria-label="Add {dish.label}"
    aria-describedby="dish-{dish.name}"
    disabled={not game.current.plan.can_add(dish, game.current.slot())}
    on.click={on.choose()}
  >
    <DishPicture dish={dish}/>
    <strong>{dish.label}</strong>
    <span id="dish-{dish.name}" class="facts">
      <Stars count={dish.wow}/>
      <small>
        "{format.span(dish.real_seconds())} · {format.pounds(worth_of_copy(dish.last))} each"
      </small>
      if game.current.taken is some(taken) and taken.counts(dish) {
        <small class="counts">"Counts for {taken.label}"</small>
      }
      if not @is_unlocked {
        <small>"Comes with {dish.slot.label}"</small>
      } else if game.current.plan.has(dish) {
        <small>"On the menu"</small>
      } else {
        <span class="tags">
          if game.current.stale().has(dish) { <small class="stale">"Seen last week"</small> }
          for base in dish.bases() {
            if is_on_menu(base) {
              <small class="shared">"Shares {base.label}"</small>
            } else {
              <small>{base.label}</small>
            }
          }
        </span>
      }
    </span>
  </button>
}

fn is_on_menu(base: Base) -> Bool {
  game.current.plan.menu.any(course => course.dish.bases().has(base))
}
