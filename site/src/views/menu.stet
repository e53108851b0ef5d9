// The episode's dishes, in the order that they're cooked, and the recipe of the one that's open.
import icons { Icon }
import extra/sortable { Sortable }
import ../art/plates { DishPicture }
import ../game
import ../rules/dishes { Dish }
import ./cookbook { Cookbook }
import ./recipe { Recipe }

pub view Menu() {
  var chosen: Dish? = none
  var is_browsing = false
  live courses = game.current.plan.menu
  live open = @courses.first_where(course => course.dish == @chosen) else @courses.first()
  live is_full = @courses.size >= game.current.slot().max_dishes

  fn add(dish: Dish) {
    game.change_plan(:add(dish))
    @chosen = dish
    @is_browsing = false
  }

  <section class="panel" aria-label="Menu">
    <div class="courses" tabindex="-1">
      if not @courses.is_empty() {
        <Sortable
          items={@courses}
          id={course => course.dish}
          name={course => course.dish.label}
          label="Dishes, in order"
          flow={:across}
          on.move={game.change_plan(:move(value.id, value.to.index))}
        >
          view row(course) {
            <Chip
              dish={course.dish}
              is_open={course.dish == @open?.dish}
              on.open={@chosen = course.dish}
            />
          }
        </Sortable>
      }
      <button
        class.primary={@courses.is_empty()}
        aria-disabled={@is_full}
        on.click={@is_browsing = not @is_full}
      >
        if @is_full { "The menu is full" } else { <Icon name={icons.book_open}/> "Add a dish" }
      </button>
    </div>
    if @open is some(course) {
      <Recipe course={course} key={course.dish}/>
    } else {
      <div class="bare">
        <h2>"What's cooking this week?"</h2>
        <div>
          for dish in Dish.all.filter(it => it.slot == game.current.slot()) {
            <DishPicture dish={dish}/>
          }
        </div>
        <p class="note">
          "Add a dish from the cookbook. Viewers tire of anything that they saw last week."
        </p>
      </div>
    }
    if @is_browsing {
      <Cookbook on.choose={add(value)} on.close={@is_browsing = false}/>
    }
  </section>
}

view Chip(dish: Dish, is_open: Bool, on.open) {
  <span class="course" class.open={is_open}>
    <button class="plain name" aria-pressed={is_open} on.click={on.open()}>
      <DishPicture dish={dish}/>{dish.label}
    </button>
    <button
      class="ghost icon small"
      aria-label="Drop {dish.label}"
      on.click={game.change_plan(:remove(dish))}
    >
      <Icon name={icons.x}/>
    </button>
  </span>
}
