// What the service knows about a page, and the limits on each part of that.
import sql { Row }

pub const max_pages = 20_000

// Paths are compared as they're spelled. So this refuses what plainly isn't a page of the site:
// another host's address, a place inside a page, and text with spaces or control characters.
fn is_page_path(text: Str) -> Bool {
  text.size <= 1000
    and text.starts_with("/")
    and not text.starts_with("//")
    and text.bytes.all(byte => byte > ' ' and byte != '#' and byte != 0x7f)
}

pub type PagePath = Text
  where is_page_path(it), "must begin with one /, have no spaces or #, and be at most 1000 bytes"

pub type Title = Text where it.char_count() <= 300

// The name of a topic or a campaign.
pub type Label = Text where 1 <= it.char_count() <= 100

pub type Topics = List<Label> where it.size <= 50
pub type Links = List<PagePath> where it.size <= 20_000
pub type LinkLimit = Int where 0 <= it <= 20_000
pub type Arrivals = Int where 0 <= it <= 1_000_000_000

pub data Page is Row {
  path: PagePath,
  title: Title = "",
  campaign: Label? = none,
  is_published: Bool = true,
  has_signup_form: Bool = false,
  link_limit: LinkLimit = 100,
  topics: Topics = [],
  // These are as uploaded, so they may repeat, or lead to a draft or to nothing.
  links: Links = [],
  arrivals: Arrivals = 0,
  // An editor's mark that no new link should lead to this page.
  is_hidden: Bool = false,
  // An editor's mark that a visit is meant to end on this page.
  is_final: Bool = false,
  // The paths that an editor has declined to link to from this page.
  declined: List<PagePath> = [],
  // A new page gets a higher number than any before it, and keeps that until it's removed.
  serial_number: Int = 0,
}

expect is_page_path("/") and is_page_path("/blog/café?p=2")
expect not is_page_path(each("", "pricing", "//cdn.example/a", "/a#top", "/a b", "/a\n"))
