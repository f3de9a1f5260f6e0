// Works out every reason, impact and backup from the plain model, so that a missing one is noticed.
import ./chain { Dish, Name }
import ./decision { Backup, Cause, Impact }
import ./generators { many_mornings, mornings }
import ./model { Model }
import ./opening

const restaurant = "the restaurant"

// The usual item, and then its backups.
type Choices = List<Name>

data Node { name: Name, needs: List<Choices>, causes: List<Cause>, works: Bool }
data Web { model: Model, nodes: Map<Text, Node> }

fn choices_for(model: Model, names: [Name]) -> List<Choices> {
  names.map(name => [name] + model.backups(name))
}

fn node_of(model: Model, subject: Name?, needs: [Name]) -> Node {
  unmet_checks =
    model.rules.checks.filter(check => check.of == subject and not model.is_cleared(check))
  choices = choices_for(model, needs)
  Node {
    name: subject else restaurant,
    needs: choices,
    causes: unmet_checks.map(check => Cause.check(check.name)),
    works: match subject {
      some(name) => model.works(name)
      none => unmet_checks.is_empty() and choices.all(need => need.any(name => model.works(name)))
    },
  }
}

fn Web.new(model: Model) -> Web {
  var nodes = model.rules.equipment.map(unit => node_of(model, unit.name, unit.needs))
  nodes += model.rules.stations.map(station => node_of(model, station.name, station.needs))
  nodes.push(node_of(model, none, model.rules.essential))
  for food in model.rules.ingredients {
    var node = node_of(model, food.name, [])
    if model.place(food, model.log.size) is some(unit) { node.needs.push([unit]) }
    if model.is_unusable(food) { node.causes.push(:unusable_food(food.name)) }
    for check in model.rules.checks {
      if model.waits_for(food, check) { node.causes.push(:check(check.name)) }
    }

    nodes.push(node)
  }

  Web { model, nodes: Map.of(nodes, node => ("{node.name}", node)) }
}

fn Web.needs_of(self, dish: Dish) -> List<Choices> {
  var needs = choices_for(@model, dish.needs)
  needs.push([restaurant])
  needs
}

// The items that are out, and that have nothing to stand in for them.
fn Web.lacking(self, needs: [Choices]) -> List<Name> {
  needs.filter(need => not need.any(name => @nodes[name].works)).flat_map(need => need)
}

fn Web.stops(self, cause: Cause, name: Str) -> Bool {
  @nodes[name].causes.has(cause) or @is_behind(cause, @nodes[name].needs)
}

fn Web.is_behind(self, cause: Cause, needs: [Choices]) -> Bool {
  @lacking(needs).any(name => @stops(cause, name))
}

fn Web.backups_for(self, needs: [Choices]) -> List<Backup> {
  var backups = List<Backup>()
  for need in needs {
    used = need.first_where(name => @nodes[name].works) else panic("the need is met")
    if used != need[0] { backups.push(Backup { use: used, in_place_of: need[0] }) }
    backups += @backups_for(@nodes[used].needs)
  }

  backups
}

// Each of the expected items is there once, in any order, and no other is.
fn expect_each_once<T: Key + Copy + Owned>(found: [T], expected: [T]) {
  expect Set.of(found) == Set.of(expected)
  expect Set.of(found).size == found.size
}

fn compare_with(model: Model) {
  web = Web(model)
  decision = opening.decide(model.rules, model.log, model.now)
  causes = web.nodes.values().flat_map(node => node.causes)
  expect_each_once(decision.impacts.map(impact => impact.cause), causes)
  for Impact { cause, stops, blocks } in decision.impacts {
    expect_each_once(stops, web.nodes.keys().filter(name => web.stops(cause, name)))
    blocked = model.rules.dishes.filter(dish => web.is_behind(cause, web.needs_of(dish)))
    expect blocks == blocked.map(dish => "{dish.name}")
  }

  available = model.available()
  var backups = List<Backup>()
  for index, dish in model.rules.dishes {
    needs = web.needs_of(dish)
    reasons = decision.dishes[index].reasons
    expect reasons.is_empty() == available.has(dish.name)
    expect_each_once(
      reasons.map(reason => reason.cause),
      causes.filter(cause => web.is_behind(cause, needs)),
    )

    // A path follows real links, with none left out, to an item that has the cause itself.
    for reason in reasons {
      path = reason.path.map(name => web.nodes[name])
      expect web.lacking(needs).has(path[0].name)
      for at in 1..path.size { expect web.lacking(path[at - 1].needs).has(path[at].name) }
      expect path[path.size - 1].causes.has(reason.cause)
    }

    if available.has(dish.name) { backups += web.backups_for(needs) }
  }

  expect_each_once(decision.backups, backups)
}

test "the reasons, impacts and backups are just those of a plain model" (seed: u32) {
  for model in mornings(seed) { compare_with(model) }
}

test "the reasons, impacts and backups are just those of a plain model, on many mornings" {
  set_time_limit(120s)
  many_mornings(5000, compare_with)
}
