import random
import ./model { Sketches }
import ./page { Page }

// The best link has to help as much as it says, and no allowed link may help more.
fn expect_best(pages: [Page], goal: Goal) {
  most = model.most_help(pages, [goal])
  choice = best_link(Site(pages), goal, 1000)
  expect choice.is_exhaustive and (choice.best is none) == (most == (0, 0, 0))
  Ranked { link, help } = choice.best else return
  expect (help.visitors_connected, help.pages_connected, help.clicks_saved) == most
  expect model.help(pages, goal, link.from, link.to) == most
}

test "the best link agrees with the model" (sketches: Sketches, goal: Goal) {
  expect_best(model.pages_of(sketches), goal)
}

// Generated sites are seldom deep enough for a shortcut to help several pages by different amounts.
test "the best shortcut agrees with the model, in a ring with a few more links" {
  var rng = random.new(each(0..20))
  pages = List.filled_by(10, at => Page {
    path: "/{at}",
    arrivals: if at == 0 { 3 } else { 0 },
    has_signup_form: at == 9,
    topics: ["topic {rng.below(2)}"],
    links: ["/{(at + 1) % 10}", "/{rng.below(30)}"],
  })

  expect_best(pages, each(Goal.all))
}

fn chain(length: Size) -> Site {
  Site(List.filled_by(length, at => Page {
    path: "/{at}",
    arrivals: if at == 0 { 1 } else { 0 },
    topics: ["archive"],
    links: ["/{at + 1}"],
  }))
}

test "the best link into a long archive goes to its middle" {
  best = best_link(chain(10), :from_entrance, 1000).best else panic("a link would help")
  expect best.link.from == 0 and best.link.to == 6 and best.help == Help { clicks_saved: 20 }
}

test "a search that runs out of work says so, and still has a link" {
  choice = best_link(chain(10), :from_entrance, 0)
  expect not choice.is_exhaustive and choice.best?.link.to == 9
}
