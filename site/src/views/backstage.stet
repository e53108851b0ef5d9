// The kitchen behind the set: who and what is in it, and the copies that it has to make.
import icons { Icon }
import ../art/half_made { StepPicture }
import ../format
import ../game
import ../rules/bill { assistant_wage, oven_price }
import ../rules/timetable { Assistants, Ovens, max_assistants, max_ovens }
import ./prep_chart { PrepChart }

pub view Backstage() {
  live kitchen = game.current.plan.kitchen

  <div class="kit">
    <Stepper
      label={@kitchen.assistants.with_noun("assistant", "assistants")}
      price="{format.pounds(assistant_wage)} an episode"
      fewer="Send an assistant home"
      more="Hire an assistant"
      can_lower={@kitchen.assistants > 0}
      can_raise={@kitchen.assistants < max_assistants}
      on.step={
        if Assistants.of(@kitchen.assistants + value) is some(count) {
          game.change_plan(:set_assistants(count))
        }
      }
    >
      <Icon name={icons.chef_hat}/>
    </Stepper>
    <Stepper
      label={@kitchen.ovens.with_noun("oven", "ovens")}
      price="{format.pounds(oven_price)}, yours to keep"
      fewer="Cancel an oven"
      more="Buy an oven"
      can_lower={@kitchen.ovens > game.current.ovens}
      can_raise={@kitchen.ovens < max_ovens}
      on.step={
        if Ovens.of(@kitchen.ovens + value) is some(count) { game.change_plan(:set_ovens(count)) }
      }
    >
      <Icon name={icons.microwave}/>
    </Stepper>
  </div>
  <Shelf/>
  <PrepChart draft={game.draft}/>
}

view Stepper(
  label: Str,
  price: Str,
  fewer: Str,
  more: Str,
  can_lower: Bool,
  can_raise: Bool,
  children: view(),
  on.step: Int,
) {
  <div class="stepper">
    children()
    <p><strong>{label}</strong> <small>{price}</small></p>
    <button
      class="icon small"
      aria-label={fewer}
      aria-disabled={not can_lower}
      on.click={if can_lower { on.step(-1) }}
    >
      <Icon name={icons.minus}/>
    </button>
    <button
      class="icon small"
      aria-label={more}
      aria-disabled={not can_raise}
      on.click={if can_raise { on.step(1) }}
    >
      <Icon name={icons.plus}/>
    </button>
  </div>
}

view Shelf() {
  live copies = game.draft.copies()

  <h3>"Under the counter"</h3>
  if @copies.is_empty() {
    <p class="note bare">"Nothing yet. Each skip puts a copy here, for the host to bring out."</p>
  } else {
    <ol class="shelf">
      for number, dish_copy in @copies key dish_copy {
        readiness = game.draft.readiness_of_copy(number, dish_copy)
        <li class.late={readiness == :late}>
          <StepPicture dish={dish_copy.dish} step={dish_copy.step}/>
          <span>
            <b>"Copy {number + 1}:"</b>
            " {dish_copy.step.makes}"
            if readiness != :ready {
              <strong>
                if readiness == :late { " (not ready)" } else { " (cutting it fine)" }
              </strong>
            }
          </span>
        </li>
      }
    </ol>
  }
}
