// A search box and the buttons for paging, around a list of plants that isn't drawn as a table.
// Each plant's strip may have a hundred stripes, so thousands of plants take seconds to draw.
import fields
import extra/data_table

// The children draw `table.page`.
pub view PagedPlants<T: fields.Fields + Owned + Copy>(
  table: data_table.table<T>,
  children: view(),
) {
  // Turning the page scrolls back to here, leaving room for the top bar.
  <div id={table.top_id} style.scroll-margin-top="5rem">
    <data_table.Search table={table} label="Search by name"/>
  </div>
  if table.total == 0 { <p class="empty">"None of them has that name."</p> }
  children()
  <data_table.Footer table={table}/>
}
