// What each report on pages says about one page.
import json { Json }
import ../site { Site }

// A number of clicks is null if there's no route.
pub data Summary {
  path: Text,
  title: Text,
  campaign: Text?,
  is_published: Bool,
  is_hidden: Bool,
  is_final: Bool,
  arrivals: Int,
  clicks_from_entrance: Size?,
  clicks_to_signup: Size?,
}

pub Summary is Json { writes_null = true }

pub spec fn Summary.describes(self, site: Site, at: Size) -> Bool {
  at < site.pages.size
    and @path == site.pages[at].path
    and @is_published == site.pages[at].is_published
    and @is_hidden == site.pages[at].is_hidden
    and @is_final == site.pages[at].is_final
    and @clicks_from_entrance == site.clicks(:from_entrance, at)
    and @clicks_to_signup == site.clicks(:to_signup, at)
}

pub fn summarize(site: Site, at: Size) -> Summary {
  require at < site.pages.size
  claim result.describes(site, at)

  page = site.pages[at]
  Summary {
    path: page.path,
    title: page.title,
    campaign: page.campaign,
    is_published: page.is_published,
    is_hidden: page.is_hidden,
    is_final: page.is_final,
    arrivals: page.arrivals,
    clicks_from_entrance: site.clicks(:from_entrance, at),
    clicks_to_signup: site.clicks(:to_signup, at),
  }
}

pub fn summarize_all(site: Site) -> List<Summary> {
  claim result.size == site.pages.size
  claim every at in 0..result.size { result[at].describes(site, at) }

  List.filled_by(site.pages.size, at => summarize(site, at))
}
