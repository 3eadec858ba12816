// Making, listing, showing and deleting notebooks.
import server/scenarios { Reply, anonymous }
import ../main { with_server }
import ./helpers { create_notebook, expect_bad_request, sign_up }

with scenarios

fn names_in(page: Reply) -> List<Text> {
  List.filled_by(page.int_at("notebooks.size"), i => page.text_at("notebooks.{i}.name"))
}

test "a notebook needs an account and a name" {
  with_server(() => {
    expect create_notebook(anonymous(), "Recipes").status() == 401
    expect create_notebook(sign_up("ann"), each("", "a".repeat(201))).status() == 400
  })
}

test "notebooks are listed in pages, shown and deleted" {
  with_server(() => {
    ann = sign_up("ann")
    recipes = create_notebook(ann, "Recipes").text_at("id")
    _ = create_notebook(ann, "Trips")

    first = ann.get("/notebooks?limit=1")
    second = ann.get("/notebooks?limit=1&from={first.text_at("next")}")
    expect first.text_at("notebooks.0.name") == "Recipes"
    expect second.text_at("notebooks.0.name") == "Trips"
    expect ann.get("/notebooks/{recipes}").text_at("name") == "Recipes"

    expect ann.delete("/notebooks/{recipes}").status() == 204
    expect ann.delete("/notebooks/{recipes}").status() == 404
    expect ann.get("/notebooks/{recipes}").status() == 404
    expect ann.get("/notebooks").int_at("notebooks.size") == 1
    expect ann.call("DELETE", "/notebooks/{second.text_at("notebooks.0.id")}", `{}`).status() == 204
  })
}

test "a page has 50 notebooks, or from 1 to 200, in the order that they were made" {
  with_server(() => {
    ann = sign_up("ann")
    names = List.filled_by(51, i => "n{i}")
    for name in names { _ = create_notebook(ann, name) }

    first = ann.get("/notebooks")
    second = ann.get("/notebooks?from={first.text_at("next")}")
    expect names_in(first) == names[..50]
    expect names_in(second) == ["n50"] and second.json_at("next") == "null"

    for limit in [1, 200] { expect ann.get("/notebooks?limit={limit}").status() == 200 }
    for limit in [0, 201] {
      refused = ann.get("/notebooks?limit={limit}")
      expect_bad_request(refused)
      expect refused.text_at("field") == "limit"
    }
  })
}
