// What the host says.
import ./rules/course { Scene }
import ./rules/sponsors { Sponsor }
import ./rules/steps { Step }

// She has one line for each scene, or two if she's left waiting. `elapsed` is from its start.
pub fn patter(scene: Scene, elapsed: Int, sponsor: Sponsor?) -> Text {
  is_dragging = elapsed * 2 >= scene.seconds()
  match scene {
    :titles if sponsor is some(it) => "Brought to you by {it.label}."
    :titles => "And now, it's time to join Marjorie in the kitchen."
    :cook(_, step, _) if step.is_wait() and is_dragging => "It can't be long now. Do stay with us."
    :cook(_, step, _) => remark(step)
    :reveal(_, step) => "And here's the {step.makes} I made earlier!"
    :serve(dish) => "{dish.label}. Mmm! Oh, that is good."
    :padding(_) if is_dragging => "Have I ever told you about my sister's bungalow?"
    :padding(_) => "Well! We seem to have a little time in hand."
    :credits => "The crew will now eat the evidence."
  }
}

table remark(step: Step) -> Str {
  :weigh_flour     => "Two hundred and ninety-eight. Two hundred and ninety-nine…"
  :rub_pastry      => "Cold hands make good pastry. Ask my late husband."
  :roll_pastry     => "Firmly, as if it owed you money."
  :peel_garlic     => "It does cling on, doesn't it? Bear with me."
  :crush_tomatoes  => "Stand well back, camera two."
  :melt_butter     => "It's butter. It's melting."
  :whisk_milk      => "We don't have lumps on this channel."
  :split_vanilla   => "This pod cost more than my blouse."
  :whisk_yolks     => "It's all in the wrist, and the resentment."
  :whip_whites     => "There is a machine for this. We can't afford it."
  :upturn_bowl     => "If they're stiff enough, my hair is perfectly safe."
  :line_tin        => "Right into the corners. It's round, but even so."
  :fold_sponge     => "Fold it as you would a letter from an admirer."
  :trim_beef       => "That's gristle. That's gristle too."
  :sear_beef       => "Listen to that sizzle!"
  :slice_onions    => "I'm not crying. I've just seen the budget."
  :pour_ale        => "Some for the pot, and some for Marjorie."
  :crimp_pie       => "Pinch and turn, pinch and turn. Lovely."
  :crack_eggs      => "One-handed. I was in the Navy."
  :grate_cheese    => "Up, and down. And up. And down."
  :swirl_eggs      => "Round the pan like a waltz."
  :fold_omelette   => "And over she goes!"
  :stamp_rounds    => "A sherry glass will do. Empty it first."
  :spoon_jam       => "More than that. Go on. More."
  :salt_water      => "As salty as the sea at Skegness."
  :toss_pasta      => "Most of it comes back down."
  :tear_basil      => "Never cut basil. It remembers."
  :sift_flour      => "From a height. Slowly. More slowly than that."
  :whisk_batter    => "Until it looks like good emulsion paint."
  :ladle_batter    => "The first one is always for the dog."
  :flip_pancake    => "Mind the lights!"
  :knead_dough     => "I think of the Head of Daytime."
  :spin_dough      => "I learned this from a man called Enzo."
  :top_pizza       => "With abandon, please. It isn't geometry."
  :stir_macaroni   => "Look at that stretch! Follow me, camera one."
  :crumb_macaroni  => "This is the part that families fight over."
  :peel_apples     => "All in one piece. Nobody breathe."
  :rub_crumble     => "It should look like a good gravel drive."
  :drown_crumble   => "Say when. I shan't listen."
  :zest_lemons     => "Just the yellow, and none of the knuckle."
  :stir_curd       => "Sunshine, with butter in it."
  :pile_meringue   => "Higher! It should need planning permission."
  :brown_mince     => "I do wish that you could smell this."
  :crank_sheets    => "It's just like a mangle, and twice the fun."
  :layer_lasagne   => "Meat, sauce, pasta. Sing along at home."
  :soak_sponge     => "Just a capful. Oh dear, my hand slipped."
  :layer_trifle    => "Geology, but with raspberries."
  :pipe_cream      => "Restraint has no place in a trifle."
  :fold_souffle    => "Gently. It can smell fear."
  :wobble_souffle  => "It's up! Nobody slam a door."
  :sear_fillet     => "Eyebrows grow back."
  :mince_mushrooms => "The French call this duxelles, and charge for it."
  :wrap_fillet     => "Tucked in tight, as Matron would want."
  :cut_lattice     => "A little string vest, in pastry."
  :build_dome      => "Seal every gap, or we'll be serving soup."
  :flame_alaska    => "Is the fireman ready? Then here we go!"
  :beat_choux      => "It looks wrong until it suddenly doesn't."
  :pipe_buns       => "Little soldiers, all in a row."
  :fill_buns       => "Thirty-one. Thirty-two. Thirty-three…"
  :swirl_caramel   => "Amber, amber, amber, and… now!"
  :stack_tower     => "Would somebody hold the ladder?"
  else             => "And now we simply wait."
}

test "she has a line of her own for every step that isn't a wait" {
  for step in Step.all {
    expect (remark(step) == "And now we simply wait.") == step.is_wait()
  }
}
