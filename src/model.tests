// Small generated sites, and a slow model of them that's written from SPEC.md. It works on paths,
// and calls nothing of the service's.
import ./page { Page }

// With few names, generated links often meet. The last is never a page, so a link to it is broken.
pub type Name = a | b | c | d | e | f | g | missing
pub type Topic = red | green | blue
pub type Kind = plain | ordinary | entrance | busy_entrance | signup | draft | draft_with_everything

type FewNames = List<Name> where it.size <= 3
type FewTopics = List<Topic> where it.size <= 2
type SmallLimit = Int where 0 <= it <= 4

pub data Sketch { kind: Kind, links: FewNames, topics: FewTopics, link_limit: SmallLimit }
pub type Sketches = List<Sketch> where it.size <= 7

pub fn Name.path(self) -> Text { "/{@name}" }

pub fn pages_of(sketches: [Sketch]) -> List<Page> {
  List.filled_by(sketches.size, at => {
    sketch = sketches[at]
    Page {
      path: Name.all[at].path(),
      is_published: sketch.kind is not :draft | :draft_with_everything,
      has_signup_form: sketch.kind is :signup | :draft_with_everything,
      arrivals: match sketch.kind {
        :entrance | :draft_with_everything => 1
        :busy_entrance => 50
        else => 0
      },
      link_limit: sketch.link_limit,
      topics: sketch.topics.map(topic => "{topic.name}"),
      links: sketch.links.map(name => name.path()),
    }
  })
}

// The fewest clicks from a published page that fits `is_first` to one that fits `is_last`.
pub fn fewest_clicks(pages: [Page], is_first: fn(Page) -> Bool, is_last: fn(Page) -> Bool) -> Int? {
  published = pages.filter(page => page.is_published)
  var visitors_on = published.filter(is_first)
  for clicks in 0..published.size {
    if visitors_on.any(is_last) { return clicks }
    visitors_on = published.filter(next => visitors_on.any(page => page.links.has(next.path)))
  }

  none
}

pub fn clicks_from_entrance(pages: [Page], path: Str) -> Int? {
  fewest_clicks(pages, page => page.arrivals > 0, page => page.path == path)
}

pub fn clicks_to_signup(pages: [Page], path: Str) -> Int? {
  fewest_clicks(pages, page => page.path == path, page => page.has_signup_form)
}
