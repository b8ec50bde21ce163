// Keeps the skips that the crew hasn't heard yet, in the order that they'll hear them.

part of cuecaller

// A slot for each movement, with the reason if it was skipped while this page was open. Since the
// slots are there already, skipping a movement needs no memory, and announcing it needs no sort.
type Page = List<SkipReason?>

// A new take can start a skipped cue afresh before the crew has heard of it, and then it may be
// skipped again. So a take turns the page, as does "stage set", which follows every skip so far.
data SkipBook { turned: List<Page> = [], open: Page }

fn blank_page(size: Size) -> Page { List.filled(size, none) }

spec fn is_on_page(page: [SkipReason?], skip: Skip) -> Bool {
  0 <= skip.cue < page.size and page[skip.cue] == skip.reason
}

spec fn times_on(pages: [Page], call: Call) -> Int {
  if call is :skip(skip) { pages.count(page => is_on_page(page, skip)) } else { 0 }
}

// How many times this skip is still to be announced.
spec fn SkipBook.count_of(self, skip: Skip) -> Int {
  times_on(@turned, :skip(skip)) + Int(is_on_page(@open, skip))
}

// Opens a blank page for this many movements.
fn SkipBook.turn_page(edit self, size: Size) {
  claim every skip: Skip { @count_of(skip) == (old self).count_of(skip) }
  claim @open.size == size and every slot in @open { slot is none }

  @turned.push(replace(edit @open, blank_page(size)))
}

fn SkipBook.clear(edit self) {
  @turned.clear()
  for edit slot in @open { slot = none }
}

// Adds a call for each skip on these pages.
fn announce_pages(pages: [Page], edit calls: List<Call>) {
  claim every call: Call {
    times(calls, call) == times(old calls, call) + times_on(pages, call)
  }

  for page in pages { announce_page(page, edit calls) }
}

fn announce_page(page: [SkipReason?], edit calls: List<Call>) {
  claim every call: Call {
    times(calls, call)
      == times(old calls, call) + Int(call is :skip(skip) and is_on_page(page, skip))
  }

  for number, slot in page {
    if slot is some(reason) { calls.push(:skip(Skip { cue: number, reason })) }
  }
}
