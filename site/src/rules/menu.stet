// What the kitchen cooks, and how portions become pans.

// A pan is cut or scooped into `across` by `down` portions.
pub table Dish | label: Str         | across: Int | down: Int | oven_minutes: Int {
  ziti         | "Baked ziti"       | 6           | 4         | 45
  green_beans  | "Green beans"      | 8           | 5         | 15
  enchiladas   | "Enchilada bake"   | 5           | 4         | 40
  corn         | "Roasted corn"     | 9           | 5         | 20
  pizza        | "Square pizza"     | 4           | 4         | 20
  broccoli     | "Roasted broccoli" | 7           | 5         | 25
}

pub table Menu | label: Str                   | main_dish: Dish | side_dish: Dish {
  ziti         | "Baked ziti and green beans" | :ziti           | :green_beans
  enchiladas   | "Enchilada bake and corn"    | :enchiladas     | :corn
  pizza        | "Square pizza and broccoli"  | :pizza          | :broccoli
}

pub const usual_sack = "Turkey and cheese sandwich, apple, granola bar and milk"

// The dishes in the order that they go into the oven.
pub fn Menu.dishes(self) -> List<Dish> {
  [@main_dish, @side_dish].sorted_by(dish => -dish.oven_minutes)
}

pub fn Dish.per_pan(self) -> Int { @across * @down }

// The pans of one dish for one sitting.
pub type Batch {
  pub readonly dish: Dish,
  pub readonly portions: Int,
  pub readonly pans: Int,
  pub readonly spare: Int,
}
  // Every portion in the pans is either served or shown as spare.
  claim @pans * @dish.per_pan() == @portions + @spare
  // Nobody goes without, and no whole pan is cooked for nothing.
  claim 0 <= @spare < @dish.per_pan()

pub fn Batch.new(dish: Dish, portions: Int) -> Batch {
  require portions >= 0
  claim result.dish == dish and result.portions == portions

  pans = portions.ceil_div(dish.per_pan())
  Batch { dish, portions, pans, spare: pans * dish.per_pan() - portions }
}

test "pans round up, but a full pan doesn't start another" {
  for (portions, pans, spare) in [(0, 0, 0), (1, 1, 23), (48, 2, 0), (49, 3, 23)] {
    batch = Batch(:ziti, portions)
    expect (batch.pans, batch.spare) == (pans, spare)
  }
}
