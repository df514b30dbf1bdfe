// How an editor chooses pages: by their campaign, by their paths or both.
import error
import server/http
import ./page { Label, Page, PagePath }

pub data Selection is http.Query { campaign: Label? = none, path: List<PagePath> = [] }

pub spec fn Selection.includes(self, page: Page) -> Bool {
  @path.has(page.path) or @campaign is some(name) and page.campaign == name
}

// A name that matches nothing is refused, since a typo would otherwise look like a safe removal.
pub fn selected_paths(pages: [Page], selection: Selection) -> List<PagePath> {
  claim if succeeds {
    result == pages.filter(page => selection.includes(page)).map(page => page.path)
  }

  if not has_paths(pages, selection.path) { fail error.not_found("No page has that path.") }
  if selection.campaign is some(name) and not pages.any(page => page.campaign == name) {
    fail error.not_found("No page is in that campaign.")
  }

  named = Set.of(selection.path)
  var paths = List<PagePath>()
  for page in pages {
    is_in_campaign = selection.campaign is some(name) and page.campaign == name
    if is_in_campaign or named.has(page.path) { paths.push(page.path) }
  }

  paths
}

pub fn has_paths(pages: [Page], paths: [PagePath]) -> Bool {
  existing = Set.of(pages.map(page => copy page.path))
  paths.all(path => existing.has(path))
}
