import ./model { Name, Sketches }

type FewRemoved = List<Name> where it.size <= 2

test "a preview lists what deleting the pages does to the model" (
  sketches: Sketches,
  names: FewRemoved,
) {
  before = model.pages_of(sketches)
  var removed = List<PagePath>()
  for name in names { removed.push(name.path()) }
  after = before.filter(page => not removed.has(page.path))
  preview = Preview.of(Site(before), removed)

  for page in before {
    stays = after.has(page)
    expect preview.stranded.has(page.path)
      == (stays
        and model.clicks_from_entrance(before, page.path) is not none
        and model.clicks_from_entrance(after, page.path) is none)
    expect preview.cut_off_from_signup.has(page.path)
      == (stays
        and model.clicks_to_signup(before, page.path) is not none
        and model.clicks_to_signup(after, page.path) is none)
  }
}

test "two pages can strand together what neither does alone" {
  site = Site([
    Page { path: "/", arrivals: 1, links: ["/left", "/right"] },
    Page { path: "/left", links: ["/join"] },
    Page { path: "/right", links: ["/join"] },
    Page { path: "/join", has_signup_form: true },
    Page { path: "/stranded-already", links: ["/join"] },
  ])

  expect Preview.of(site, ["/left"]).stranded.is_empty()
  both = Preview.of(site, ["/left", "/right"])
  expect both.stranded == ["/join"] and both.cut_off_from_signup == ["/"]
  expect Preview.of(site, ["/"]).stranded == ["/left", "/right", "/join"]
}
