// How a plant is drawn, and how it's named in a list.
import extra/data_table { FilterOption }
import ../../share/plants { Category, Plant }
import ./format { color_and_contents }
import ./sketches

// One tray, inside an <svg> whose units are inches.
pub view TrayArt(plant: Plant, height: Int) {
  live drawn = sketches.sketch(plant.category, height)

  <path class="stems" d={@drawn.stems}/>
  <path class="leaves" d={@drawn.leaves}/>
  <path class="blooms" d={@drawn.blooms} fill={plant.color.paint}/>
  <path class="pots" d={@drawn.pots}/>
}

// This isn't to scale, so that a seedling and a tree can both be made out.
pub view Thumbnail(plant: Plant) {
  <svg class="thumbnail" viewBox="-1.5 -13 14 14" aria-hidden="true">
    <TrayArt plant={plant} height={(5 + plant.height / 3).clamp(7, 12)}/>
  </svg>
}

pub view PlantLabel(plant: Plant, children: view()) {
  <span class="plant">
    <Thumbnail plant={plant}/>
    <span><strong>{plant.name}</strong><small>{color_and_contents(plant)}</small>children()</span>
  </span>
}

pub fn category_options() -> List<FilterOption> {
  Category.all.map(category => FilterOption { value: category.name, label: category.label })
}
