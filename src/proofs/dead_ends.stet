// Why the last clusters that have no form are the dead ends for one choice of targets, and the
// closed clusters for another.
part of dead_ends

proof fn last_are_the_dead_ends(pages: [Page], is_target: [Bool], found: [List<Size>]) {
  require are_the_last_without_form(pages, is_target, found)
  require every at in 0..pages.size {
    is_target[at] == (pages[at].has_signup_form or not pages[at].is_final)
  }

  claim every members in found { is_dead_end(pages, members) }
  claim every members: List<Size> {
    if is_dead_end(pages, members) {
      any listed in found { has_same_pages(listed, members) }
    }
  }
}

proof fn last_are_the_closed(pages: [Page], is_target: [Bool], found: [List<Size>]) {
  require are_the_last_without_form(pages, is_target, found)
  require every at in 0..pages.size { is_target[at] }
  claim every members in found { is_closed(pages, members) } by {
    prove every from in members {
      every to: Size {
        if is_click(pages, from, to) { members.has(to) }
      }
    } by {
      click_leads(pages, from, to)
    }
  }

  claim every members: List<Size> {
    if is_closed(pages, members) {
      any listed in found { has_same_pages(listed, members) }
    }
  } by {
    prove every from in members {
      every to in 0..pages.size {
        if leads_to(pages, from, to) { members.has(to) }
      }
    }
  }
}
