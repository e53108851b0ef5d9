// What a dish looks like partway through. These are the same size as the finished dishes.
import ../rules/dishes { Dish }
import ../rules/steps { Step }
import ./plates { Plated }

// `pale` is the finished dish with its color drained, for one that's assembled but not cooked.
type Vessel = scales | board | bowl | pan | pot | ball | sheet | tin | pale

table vessel(step: Step) -> Vessel {
  :weigh_flour or :sift_flour                  => :scales
  :peel_garlic or :split_vanilla or :trim_beef or :slice_onions => :board
  :grate_cheese or :peel_apples or :zest_lemons or :mince_mushrooms => :board
  :stamp_rounds or :pipe_buns or :bake_buns or :fill_buns => :board
  :crush_tomatoes or :melt_butter or :sear_beef or :swirl_eggs => :pan
  :set_omelette or :ladle_batter or :brown_pancake or :toss_pasta => :pan
  :brown_mince or :sear_fillet or :swirl_caramel => :pan
  :reduce_sauce or :whisk_milk or :thicken_sauce or :thicken_custard => :pot
  :pour_ale or :braise_beef or :salt_water or :boil_pasta or :stew_ragu => :pot
  :chill_pastry or :knead_dough or :prove_dough => :ball
  :wrap_fillet or :firm_parcel                 => :ball
  :roll_pastry or :spin_dough or :crank_sheets => :sheet
  :line_tin or :bake_sponge or :bake_blind or :soak_sponge => :tin
  :crimp_pie or :spoon_jam or :top_pizza or :crumb_macaroni => :pale
  :rub_crumble or :bake_crumble or :pile_meringue or :layer_lasagne => :pale
  :layer_trifle or :set_trifle or :cut_lattice or :build_dome => :pale
  else                                         => :bowl
}

pub table color(step: Step) -> Literal {
  :weigh_flour or :sift_flour or :whip_whites or :upturn_bowl => "#fffdf7"
  :peel_garlic or :slice_onions or :whisk_milk or :thicken_sauce => "#f7efdc"
  :crush_tomatoes or :reduce_sauce => "#d63d26"
  :trim_beef or :brown_mince       => "#c8504f"
  :sear_beef or :pour_ale or :braise_beef or :cool_filling => "#834420"
  :stew_ragu or :sear_fillet or :mince_mushrooms or :split_vanilla => "#6e3a22"
  :crack_eggs or :swirl_eggs or :set_omelette or :grate_cheese => "#fbcf45"
  :whisk_yolks or :thicken_custard or :zest_lemons or :stir_curd => "#fbdc3c"
  :bake_sponge or :bake_blind or :soak_sponge or :bake_buns => "#e2a03f"
  :swirl_caramel                   => "#c4701a"
  :peel_apples                     => "#c3d86a"
  :freeze_custard                  => "#f6a9b8"
  else                             => "#f6dfa4"
}

pub view StepPicture(dish: Dish, step: Step) {
  <svg class="food" viewBox="-72 -102 144 108" aria-hidden="true">
    <HalfMade dish={dish} step={step}/>
  </svg>
}

pub view HalfMade(dish: Dish, step: Step) {
  if step == dish.last {
    <Plated dish={dish}/>
  } else {
    <g class="inked">
      match vessel(step) {
        :scales => <Scales fill={color(step)}/>
        :board => <Board/> <Pieces fill={color(step)}/>
        :bowl => <Bowl fill={color(step)}/>
        :pan => <Pan fill={color(step)}/>
        :pot => <Pot fill={color(step)}/>
        :ball => <Board/> <path d="M-36-10C-52-66 52-66 36-10ZM-16-36q8-7 18-6" fill={color(step)}/>
        :sheet => <Sheet fill={color(step)}/>
        :tin => <Tin fill={color(step)}/>
        :pale => <g class="pale"><Plated dish={dish}/></g>
      }
    </g>
  }
}

view Board() {
  <rect x="-60" y="-10" width="120" height="10" rx="5" fill="#c08a4e"/>
}

view Pieces(fill: Literal) {
  for row in 0..3 {
    for at in 0..4 - row {
      <rect
        x={at * 21 + row * 10 - 41}
        y={-26 - row * 15}
        width="19"
        height="16"
        rx="6"
        fill={fill}
      />
    }
  }
}

view Scales(fill: Literal) {
  <path d="M-30-62Q0-104 30-62Z" fill={fill}/>
  <path d="M-42-62H42Q36-44 0-44T-42-62Z" fill="#cfd6d4"/>
  <path d="M-24-44H24L32 0H-32Z" fill="#bf3222"/>
  <circle cy="-21" r="14" fill="#fff"/>
  <path d="M0-21l7-7"/>
}

view Bowl(fill: Literal) {
  <path d="M-42-46q8-18 24-15q14-14 30-2q20-3 30 17Z" fill={fill}/>
  <path d="M-52-46H52Q48 0 22 0H-22Q-48 0-52-46Z" fill="#fff"/>
  <path d="M-47-35H47M-40-19H40" stroke="#3f7fb5" stroke-width="7" stroke-linecap="butt"/>
}

view Pan(fill: Literal) {
  <path d="M42-24l26-9" stroke-width="8"/>
  <path d="M-56-26Q-52 0-34 0H24Q42 0 46-26Z" fill="#4b4541"/>
  <ellipse cx="-5" cy="-27" rx="51" ry="13" fill="#6d6661"/>
  <ellipse cx="-5" cy="-27" rx="38" ry="9" fill={fill}/>
}

view Pot(fill: Literal) {
  <path d="M-56-42H56" stroke-width="8"/>
  <path d="M-44-54V-12Q-44 0-30 0H30Q44 0 44-12V-54Z" fill="#e5701f"/>
  <ellipse cy="-54" rx="44" ry="11" fill={fill}/>
  <path class="steam" d="M-14-72q-6-6 0-11t0-11M14-72q-6-6 0-11t0-11"/>
}

view Sheet(fill: Literal) {
  <ellipse cy="-15" rx="58" ry="15" fill={fill}/>
  <path d="M-58-31H58" stroke-width="7"/>
  <rect x="-40" y="-39" width="80" height="16" rx="5" fill="#c08a4e"/>
}

view Tin(fill: Literal) {
  <path d="M-44-30Q0-64 44-30Z" fill={fill}/>
  <path d="M-50-32H50L45 0H-45Z" fill="#aab3b3"/>
}
