// The site as it would be without some pages, for a preview or for suggestions.
import ./page { Page, PagePath }

pub spec fn is_withdrawn(before: [Page], removed: [PagePath], after: [Page]) -> Bool {
  after.size == before.size and every at in 0..before.size {
    after[at] == Page {
      ..before[at],
      is_published: before[at].is_published and not removed.has(before[at].path),
    }
  }
}

// To a visitor, a removed page is the same as a draft. Unpublishing it keeps the others' positions.
// Links to it stay, as they do after a removal, so they still count toward their pages' limits.
pub fn withdrawn(take pages: List<Page>, removed: [PagePath]) -> List<Page> {
  claim is_withdrawn(old pages, removed, result)

  paths = Set.of(removed)
  for edit page in pages {
    if paths.has(page.path) { page.is_published = false }
  }

  pages
}
