type Name = a | b | c
type SmallId = Int where 0 <= it < 6
type Step = save(Name, List<SmallId>) | remove(Name)

fn recipe_of(ids: [SmallId]) -> Recipe {
  var recipe = Recipe {}
  for id in ids { recipe.push(u32(id)) }
  recipe
}

test "agrees with a plain list of each file's ids" (steps: List<Step>, selected: List<Name>) {
  var references = References {}, model = Map<Name, List<SmallId>>()
  for step in steps {
    match step {
      :save(name, ids) => {
        _ = references.remove(name.name)
        references.add(name.name, recipe_of(ids))
        model[name] = ids
      }
      :remove(name) => {
        expect references.remove(name.name) == model.swap_remove(name).map(ids => recipe_of(ids))
      }
    }

    exclusive = references.only_used_by(Set.of(selected.map(name => "{name.name}")))
    for id in 0..6 {
      users = model.filter((_, ids) => ids.has(id)).keys()
      expect references.is_referenced(u32(id)) == (users.size > 0)
      expect exclusive.has(u32(id)) == (users.size > 0 and users.all(user => selected.has(user)))
    }
  }
}
