import random
import ./model { Sketches }
import ./page { Page }

fn model_clicks(pages: [Page], goal: Goal, path: Str) -> Int? {
  match goal {
    :from_entrance => model.clicks_from_entrance(pages, path)
    :to_signup => model.clicks_to_signup(pages, path)
  }
}

// Adds the link, and compares every page before and after.
fn model_help(pages: [Page], goal: Goal, from: Size, to: Size) -> (Int, Int, Int) {
  var linked = copy pages, visitors = 0, connected = 0, saved = 0
  linked[from].links.push(pages[to].path)
  for page in pages {
    after = model_clicks(linked, goal, page.path) else continue
    if model_clicks(pages, goal, page.path) is some(before) {
      saved += (before - after) * (page.arrivals + 1)
    } else {
      visitors += page.arrivals
      connected += 1
    }
  }

  (visitors, connected, saved)
}

// The best link has to help as much as it says, and no allowed link may help more.
fn expect_best(pages: [Page], goal: Goal) {
  var most = (0, 0, 0)
  for from, source in pages {
    for to, target in pages {
      if source.links.size < source.link_limit
          and source.topics.any(topic => target.topics.has(topic)) {
        most = max(most, model_help(pages, goal, from, to))
      }
    }
  }

  choice = best_link(Site(pages), goal, 1000)
  expect choice.is_exhaustive and (choice.best is none) == (most == (0, 0, 0))
  Ranked { link, help } = choice.best else return
  expect (help.visitors_connected, help.pages_connected, help.clicks_saved) == most
  expect model_help(pages, goal, link.from, link.to) == most
}

test "the best link agrees with the model" (sketches: Sketches, goal: Goal) {
  expect_best(model.pages_of(sketches), goal)
}

// Generated sites are seldom deep enough for a shortcut to help several pages by different amounts.
test "the best shortcut agrees with the model, in a ring with a few more links" {
  var rng = random.new(each(0..20))
  pages = List.filled_by(10, at => Page {
    path: "/{at}",
    arrivals: if at == 0 { 3 } else { 0 },
    has_signup_form: at == 9,
    topics: ["topic {rng.below(2)}"],
    links: ["/{(at + 1) % 10}", "/{rng.below(30)}"],
  })

  expect_best(pages, each(Goal.all))
}

fn chain(length: Size) -> Site {
  Site(List.filled_by(length, at => Page {
    path: "/{at}",
    arrivals: if at == 0 { 1 } else { 0 },
    topics: ["archive"],
    links: ["/{at + 1}"],
  }))
}

test "the best link into a long archive goes to its middle" {
  best = best_link(chain(10), :from_entrance, 1000).best else panic("a link would help")
  expect best.link.from == 0 and best.link.to == 6 and best.help == Help { clicks_saved: 20 }
}

test "a search that runs out of work says so, and still has a link" {
  choice = best_link(chain(10), :from_entrance, 0)
  expect not choice.is_exhaustive and choice.best?.link.to == 9
}
