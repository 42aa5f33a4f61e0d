// Requests are sent a page at a time, since each takes a sum over the whole term to describe.

pub const page_size = 10
