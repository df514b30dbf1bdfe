// GET /suggestions lists new links, for the whole site or for the site without some pages.
import json { Json }
import server/db
import server/http { Request }
import ../access { Editor }
import ../meter { Help }
import ../options { Only }
import ../page { Label, Page, PagePath }
import ../selection { Selection, selected_paths }
import ../site { Goal, Site }
import ../suggestions
import ../turns { in_turn }
import ../withdrawal { is_withdrawn, withdrawn }

type Few = Int where 1 <= it <= 20

pub data SuggestionQuery is http.Query {
  limit: Few = 5,
  goal: Goal? = none,
  without_campaign: Label? = none,
  without_path: List<PagePath> = [],
}

pub data Suggestion { from: Text, to: Text, topic: Text, goal: Goal, help: Help }
pub data Suggestions is Json { suggestions: List<Suggestion>, is_exhaustive: Bool }

spec fn SuggestionQuery.does_without(self, page: Page) -> Bool {
  @without_path.has(page.path) or @without_campaign is some(name) and page.campaign == name
}

spec fn has_published(site: Site, path: Str) -> Bool {
  any page in site.pages { page.is_published and page.path == path }
}

pub fn suggest_links(editor: Editor, request: Request, only: Only<SuggestionQuery>) -> Suggestions {
  // With the claim on `suggest`, no link is on or leads to a page that the editor does without.
  claim before suggest(site, _, _) {
    any site_without(pages, _) returned _ {
      every page in pages {
        not (only.query.does_without(page) and has_published(site, page.path))
      }
    }
  }

  query = only.query
  goals = Goal.all.filter(goal => query.goal is none or query.goal == goal)
  without = Selection { campaign: query.without_campaign, path: query.without_path }
  in_turn(() => {
    // Starting from the whole site, as `from_site` would, takes a second copy of every page.
    site = site_without(db.all(access.select_site(editor)), without)
    request.compute(() => suggest(site, goals, query.limit))
  })
}

fn site_without(take pages: List<Page>, without: Selection) -> Site {
  claim if succeeds {
    is_withdrawn(old pages, selected_paths(old pages, without), result.pages)
  }

  removed = selected_paths(pages, without)
  Site(withdrawn(pages, removed))
}

fn suggest(site: Site, goals: [Goal], limit: Few) -> Suggestions {
  claim every link in result.suggestions {
    has_published(site, link.from) and has_published(site, link.to)
  }

  plan = suggestions.plan(site, goals, limit)
  Suggestions {
    suggestions: plan.links.map(ranked => Suggestion {
      from: site.pages[ranked.link.from].path,
      to: site.pages[ranked.link.to].path,
      topic: ranked.link.topic,
      goal: ranked.link.goal,
      help: ranked.help,
    }),
    is_exhaustive: plan.is_exhaustive,
  }
}
