// Requests are sent a page at a time, since each takes a sum over the whole term to describe.

pub const page_size = 10

pub type PageNumber = Size where it >= 1

pub fn page_count(total: Size) -> PageNumber { max(1, total.ceil_div(page_size)) }

// A page past the end gives the last one, since answering a request can empty the page it was on.
pub fn page_of<T: Copy>(items: [T], page: PageNumber) -> List<T> {
  claim result.size <= page_size
  claim result.is_empty() == items.is_empty()

  // No item is left off its page.
  claim every i in 0..items.size {
    if page == i / page_size + 1 { identical(result[i % page_size], items[i]) }
  }

  first = (min(page, page_count(items.size)) - 1) * page_size
  items[first..min(first + page_size, items.size)]
}
