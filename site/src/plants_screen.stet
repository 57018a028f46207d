// The studbook: every plant that the garden has or once had.
import extra/data_table { DataTable }
import ../../src/plants
import ./layout { Shell }

view PlantsScreen() at "/" in Shell {
  live rows = await Server.plants.list()
  live columns = [data_table.column("name", "Plant"), data_table.column("place", "Place")]
  live table = data_table.table(@rows, row => "{row.id}", @columns)

  <title>"Plants"</title>
  <h1>"Plants"</h1>
  <DataTable table={@table} label="Plants" empty="No plants have been recorded yet."/>
}
