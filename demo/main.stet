// Learns from a service's queries. A real one would translate its parser's trees into Expr.
import shapes { Bindings, Expr, Group, Workload, bind, call, int, list, name, text }

// SELECT round(total, places) FROM orders alias
// WHERE region = "eu" AND (buyer = user OR seller = user) AND item IN items
fn orders(alias: Str, user: Int, items: List<Int>, places: Int = 2) -> Expr {
  condition = call("and", [
    call("=", [column(alias, "region"), text("eu")]),
    call("or", [
      call("=", [column(alias, "buyer"), int(user)]),
      call("=", [column(alias, "seller"), int(user)]),
    ]),
    call("in", [column(alias, "item"), list(items.map(int))]),
  ])

  total = call("round", [column(alias, "total"), int(places)])
  call("from", [name("orders"), bind(alias, call("select", [total, condition]))])
}

// The column is structural, so `o.buyer` and `o.seller` aren't mistaken for each other.
fn column(table_name: Str, column_name: Str) -> Expr {
  call("get", [name(table_name), text(column_name)])
}

fn print_group(group: Group) {
  Console.print("{group.count.with_noun("query", "queries")}")
  Console.print("  shape     {group.shape}")
  for constant in group.constant_slots {
    Console.print("  constant  ${constant.slot} = {constant.value}")
  }

  for slots in group.equal_slots {
    Console.print("  equal     {slots.map(slot => "${slot}").join(" = ")}")
  }

  Console.print("  template  {group.template}")
}

fn main() {
  var workload = Workload([:argument("get", 1), :argument("round", 1)])
  workload.add(orders("o", 17, [1, 2, 3]))
  workload.add(orders("ord", 42, [8]))
  workload.add(orders("o", 5, []))
  workload.add(orders("o", 17, [4], places: 0))

  groups = workload.groups()
  for group in groups { print_group(group) }

  busiest = groups[0].template
  query = busiest.fill(Bindings { values: [int(99), list([int(6), int(7)])], names: ["t"] })
  Console.print("A new query from the first template\n  {query}")
}
