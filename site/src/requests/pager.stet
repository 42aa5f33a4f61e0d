import extra/data_table/pagination { Pagination }
import ../../../share/paging { PageNumber }

// The buttons that lead to the rest of `total` requests.
pub view Pager(total: Size, edit page: PageNumber) {
  live page_count = paging.page_count(total)

  if @page_count > 1 {
    <Pagination
      label="Pages of requests"
      page={min(@page, @page_count)}
      page_count={@page_count}
      on.change={@page = value}
    />
  }
}
