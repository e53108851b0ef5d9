// What the shop sells. It sells only whole packs, and every price in the game is in pence.
import json { Json }

pub type Unit = grams | milliliters | pieces

// What's left of a pack stays in the larder for the next episode only if it `keeps`.
pub table Ingredient | label: Str      | unit: Unit   | pack: Int | price: Int | keeps: Bool {
  flour              | "Flour"         | :grams       | 500       | 150        | true
  sugar              | "Sugar"         | :grams       | 500       | 150        | true
  butter             | "Butter"        | :grams       | 250       | 300        | true
  eggs               | "Eggs"          | :pieces      | 6         | 250        | false
  milk               | "Milk"          | :milliliters | 1000      | 150        | false
  cream              | "Cream"         | :milliliters | 300       | 300        | false
  cheese             | "Cheese"        | :grams       | 200       | 450        | true
  beef               | "Stewing beef"  | :grams       | 500       | 900        | false
  fillet             | "Beef fillet"   | :grams       | 800       | 3800       | false
  onions             | "Onions"        | :pieces      | 3         | 100        | true
  garlic             | "Garlic cloves" | :pieces      | 8         | 100        | true
  tomatoes           | "Tomatoes"      | :pieces      | 6         | 300        | false
  mushrooms          | "Mushrooms"     | :grams       | 250       | 350        | false
  herbs              | "Herbs"         | :grams       | 30        | 150        | false
  pasta              | "Pasta"         | :grams       | 500       | 200        | true
  apples             | "Apples"        | :pieces      | 4         | 300        | false
  lemons             | "Lemons"        | :pieces      | 4         | 250        | false
  berries            | "Raspberries"   | :grams       | 200       | 500        | false
  jam                | "Jam"           | :grams       | 300       | 350        | true
  vanilla            | "Vanilla pods"  | :pieces      | 2         | 600        | true
  ale                | "Ale"           | :milliliters | 500       | 300        | false
  brandy             | "Brandy"        | :milliliters | 200       | 1200       | true
}

pub Ingredient is Json
