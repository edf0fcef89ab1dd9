// How a plant is named in a list.
import extra/data_table { FilterOption }
import ../../share/plants { Category, Plant }

pub view PlantLabel(plant: Plant) {
  <span class="plant">
    <span><strong>{plant.name}</strong><small>{plant.contents}</small></span>
  </span>
}

pub fn category_options() -> List<FilterOption> {
  Category.all.map(category => FilterOption { value: category.name, label: category.label })
}
