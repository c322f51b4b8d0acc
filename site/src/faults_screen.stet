// Every fault that one crossing has had, with the open ones first, and every notice.
import messages { translate }
import extra/data_table { column }
import ../../src/faults
import ../../src/notices
import ./crossing_layout { CrossingLayout }
import ./fault_table { FaultTable, fault_row }
import ./notice_table { NoticeTable }

view FaultsScreen(id: Text) at "/crossings/{id}/faults" in CrossingLayout {
  live history = await Server.faults.history(id)
  live raised = await Server.notices.history(id)

  <FaultTable
    rows={@history.sorted_by(fault => fault.outcome != :open).map(fault => fault_row(fault))}
    filter_by={
      column("outcome", translate("Outcome"), filter: true, cell_class: "wrap", also_shows: [
        "repair",
      ])
    }
    label={translate("Faults")}
    empty={
      if @raised.is_empty() {
        translate("No fault has been reported here.")
      } else {
        translate("No handover has reported a fault here.")
      }
    }
  />
  <NoticeTable list={@raised} title={translate("Notices")}/>
}
