// Every fault that one crossing has had, with the open ones first.
import messages { translate }
import extra/data_table { column }
import ../../src/faults
import ./crossing_layout { CrossingLayout }
import ./fault_table { FaultTable, fault_row }

view FaultsScreen(id: Text) at "/crossings/{id}/faults" in CrossingLayout {
  live history = await Server.faults.history(id)

  <FaultTable
    rows={@history.sorted_by(fault => fault.outcome != :open).map(fault => fault_row(fault))}
    filter_by={column("outcome", translate("Outcome"), filter: true, cell_class: "wrap")}
    label={translate("Faults")}
    empty={translate("No fault has been reported here.")}
  />
}
