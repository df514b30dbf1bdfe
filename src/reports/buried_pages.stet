// GET /buried lists the pages that are too far from an entrance, or have no route from one.
import json { Json }
import server/http { Request }
import ../access { Editor }
import ../options { Only }
import ../page { max_pages }
import ../reading { from_site }
import ../site { Site, depth_rank }
import ./summary { Summary, summarize_all }

type Clicks = Int where 0 <= it <= max_pages
pub data BuriedQuery is http.Query { deeper_than: Clicks = 3 }

// `left_out` is how many more pages would be listed if they weren't hidden.
pub data Buried is Json { pages: List<Summary>, left_out: Int }

pub fn list_buried(editor: Editor, request: Request, only: Only<BuriedQuery>) -> Buried {
  from_site(editor, request, site => buried(site, only.query.deeper_than))
}

spec fn is_buried(site: Site, at: Size, deeper_than: Clicks) -> Bool {
  at < site.pages.size
    and site.pages[at].is_published
    and not (site.clicks(:from_entrance, at) is some(clicks) and clicks <= deeper_than)
}

// Published pages that can't be reached come first, and then the deepest.
fn buried(site: Site, deeper_than: Clicks) -> Buried {
  claim every listed in result.pages {
    any at in 0..site.pages.size {
      listed.describes(site, at)
        and is_buried(site, at, deeper_than)
        and not site.pages[at].is_hidden
    }
  }

  claim every at in 0..site.pages.size {
    if is_buried(site, at, deeper_than) and not site.pages[at].is_hidden {
      any listed in result.pages { listed.describes(site, at) }
    }
  }

  claim result.left_out == range_list(0, site.pages.size)
    .count(at => is_buried(site, at, deeper_than) and site.pages[at].is_hidden)

  deep = summarize_all(site)
    .filter(page => page.is_published and depth_rank(page.clicks_from_entrance) > deeper_than)
  Buried {
    pages: deep
      .filter(page => not page.is_hidden)
      .sorted_by(page => -depth_rank(page.clicks_from_entrance)),
    left_out: deep.count(page => page.is_hidden),
  }
}
