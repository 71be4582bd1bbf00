// Paging through the list of bundles.
import server/scenarios
import ./catalogs { set_up_trio }
import ./people { BundleBody, Person, agree, with_server }

with scenarios

// The titles on each page of the list, as in ["D C", "A"], up to the one whose `next` is null.
fn pages(person: Person, query: Str) -> List<Text> {
  var titles = List<Text>(), from = ""
  loop {
    page = person.client.get("/bundles?{query}&from={from}")
    count = page.int_at("bundles.size")
    titles.push(List.filled_by(count, i => page.text_at("bundles.{i}.title")).join(" "))
    if page.json_at("next") == "null" { return titles }
    from = page.text_at("next")
  }
}

test "a list has the caller's bundles newest first, and a filter leaves no page short" {
  with_server(() => {
    trio = set_up_trio()
    (ann, bo, boss) = (trio.ann, trio.bo, trio.boss)
    _ = ann.draft(BundleBody { ..trio.moss_and_kite(), title: "A" })
    _ = ann.draft(BundleBody { ..trio.moss_and_reed(), title: "B" })
    launched = agree([ann, bo], BundleBody { ..trio.moss_and_kite(), title: "C" })
    expect boss.launch(launched, 1).status() == 200
    _ = ann.draft(BundleBody { ..trio.moss_and_kite(), title: "D" })

    expect pages(bo, "limit=2") == ["D C", "A"]
    expect pages(bo, "limit=1&status=gathering") == ["D", "A"]
    expect pages(boss, "limit=1&status=gathering") == ["D", "B", "A"]
    expect pages(bo, "limit=200") == ["D C A"]
    for limit in [0, 201] {
      expect bo.client.get("/bundles?limit={limit}").status() == 400
    }
  })
}
