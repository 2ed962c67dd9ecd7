import keys { KeyChecks }
import tasks
import server/scenarios
import ./scenes { add_driver, add_map, clerk, with_server }
import ./stalls

with scenarios
with Keys, KeyChecks = scenes.fake_keys()

test "a clerk adds and renames a region, whose code has one spelling" {
  with_server(() => {
    ann = add_driver("ann")
    expect clerk().put("/regions/TX", `{"name":"Texs"}`).status() == 204
    expect clerk().put("/regions/TX", `{"name":"Texas"}`).status() == 204
    expect clerk().put("/regions/tx", `{"name":"Texas"}`).status() == 404
    expect ann.put("/regions/OK", `{"name":"Oklahoma"}`).status() == 403
    expect ann.get("/regions").json_at("items") == `[{"code":"TX","name":"Texas","neighbors":[]}]`
  })
}

test "a border runs both ways, between two known regions" {
  with_server(() => {
    add_map()
    expect clerk().put("/borders/OK/TX", "").status() == 204
    expect clerk().get("/regions").json_at("items.1.neighbors") == `["KS","TX"]`
    expect clerk().put("/borders/TX/TX", "").status() == 400
    expect clerk().put("/borders/TX/ZZ", "").status() == 404

    expect clerk().delete("/borders/OK/TX").status() == 204
    expect clerk().delete("/borders/TX/OK").status() == 404
    expect clerk().get("/regions").json_at("items.2.neighbors") == "[]"
  })
}

// Texas borders Oklahoma, and Maine has no border.
fn with_maine(scene: fn()) {
  with_server(() => {
    for code in ["TX", "OK", "ME"] { scenes.add_region(code) }
    expect clerk().put("/borders/TX/OK", "").status() == 204
    scene()
  })
}

// Maine's neighbors, and then Texas's.
fn neighbors() -> Text {
  listed = clerk().get("/regions")
  "{listed.json_at("items.0.neighbors")} {listed.json_at("items.2.neighbors")}"
}

const both_ways: Str = `["TX"] ["ME","OK"]`
const neither_way: Str = `[] ["OK"]`

test "a border that's put again while it's being removed isn't left one way" {
  (held, put) = (each("TX", "ME"), each("TX/ME", "ME/TX"))
  with_maine(() => {
    expect clerk().put("/borders/TX/ME", "").status() == 204
    (removed, added) = stalls.overlapping(
      "select 1 from border where region = {held} for update",
      () => clerk().delete("/borders/TX/ME"),
      () => clerk().put("/borders/{put}", ""),
    )

    expect removed.status() == 204 and added.status() == 204
    expect [both_ways, neither_way].has(neighbors())
  })
}

table Request     | method: Str | path: Str {
  put             | "PUT"       | "/borders/TX/ME"
  put_reversed    | "PUT"       | "/borders/ME/TX"
  delete          | "DELETE"    | "/borders/TX/ME"
  delete_reversed | "DELETE"    | "/borders/ME/TX"
}

test "any two requests for a border that overlap end as if they had come in turn" {
  (first, second, held) = (each(Request.all), each(Request.all), each("TX", "ME"))
  with_maine(() => {
    expect clerk().put("/borders/TX/ME", "").status() == 204
    replies = stalls.overlapping(
      "select 1 from border where region = {held} for update",
      () => clerk().call(first.method, first.path, ""),
      () => clerk().call(second.method, second.path, ""),
    )

    is_gone_already = first.method == "DELETE" and second.method == "DELETE"
    expect replies.0.status() == 204
      and replies.1.status() == if is_gone_already { 404 } else { 204 }
    expect [first, second].any(
      last => neighbors() == if last.method == "PUT" { both_ways } else { neither_way }
    )
  })
}

test "a new border is there both ways or neither, in whatever order its requests race" {
  with_maine(() => {
    racing = [Request.put, Request.put_reversed, Request.delete]
    statuses = simulate(
      only: [],
      () => tasks.map_index(3, i => clerk().call(racing[i].method, racing[i].path, "").status()),
    )
    expect statuses == [204, 204, 204] or (statuses == [204, 204, 404] and neighbors() == both_ways)
    expect [both_ways, neither_way].has(neighbors())
  })
}
