// Why the last clusters that have no form are the closed ones, when every page is a target. That
// they're the dead ends for `find`'s targets needs no steps.
part of dead_ends

proof fn last_are_the_closed(pages: [Page], is_target: [Bool], found: [List<Size>]) {
  require are_the_last_without_form(pages, is_target, found)
  require every at in 0..pages.size { is_target[at] }
  claim every members in found { is_closed(pages, members) } by {
    prove every from in members {
      every to: Size {
        if is_click(pages, from, to) { members.has(to) }
      }
    } by {
      click_leads(pages, from, to)
    }
  }

  claim every members: List<Size> {
    if is_closed(pages, members) {
      any listed in found { has_same_pages(listed, members) }
    }
  }
}
