// Making, listing, showing and deleting notebooks.
import server/scenarios { anonymous }
import ../main { with_server }
import ./helpers { create_notebook, sign_up }

with scenarios

test "a notebook needs an account and a name" {
  with_server(() => {
    expect create_notebook(anonymous(), "Recipes").status() == 401
    expect create_notebook(sign_up("ann"), each("", "a".repeat(201))).status() == 400
  })
}

test "notebooks are listed in pages, shown and deleted" {
  with_server(() => {
    ann = sign_up("ann")
    recipes = create_notebook(ann, "Recipes").text_at("id")
    _ = create_notebook(ann, "Trips")

    first = ann.get("/notebooks?limit=1")
    second = ann.get("/notebooks?limit=1&from={first.text_at("next")}")
    expect first.text_at("notebooks.0.name") == "Recipes"
    expect second.text_at("notebooks.0.name") == "Trips"
    expect ann.get("/notebooks/{recipes}").text_at("name") == "Recipes"

    expect ann.delete("/notebooks/{recipes}").status() == 204
    expect ann.delete("/notebooks/{recipes}").status() == 404
    expect ann.get("/notebooks/{recipes}").status() == 404
    expect ann.get("/notebooks").int_at("notebooks.size") == 1
    expect ann.call("DELETE", "/notebooks/{second.text_at("notebooks.0.id")}", `{}`).status() == 204
  })
}
