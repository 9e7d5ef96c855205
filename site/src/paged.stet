// A long list of cards, drawn a page at a time. Several hundred at once take seconds to draw.
import extra/data_table/pagination { Pagination }

const cards_on_a_page = 30

// Turning the page scrolls to the element whose id is `top`.
pub view Paged<T>(items: [T], top: Str, label: Str = "", cards: view([T])) {
  var chosen_page = 1
  live page_count = max(1, items.size.ceil_div(cards_on_a_page))
  live page = @chosen_page.clamp(1, @page_count)

  cards(items.chunk_up_to(@page - 1, cards_on_a_page))
  if @page_count > 1 {
    <Pagination
      page={@page}
      page_count={@page_count}
      label={label}
      on.change={
        @chosen_page = value
        Window.scroll_to(top)
      }
    />
  }
}
