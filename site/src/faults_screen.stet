// Every fault that one crossing has had, with the open ones first, and every notice.
import messages { translate }
import ../../src/faults
import ../../src/notices
import ./crossing_layout { CrossingLayout }
import ./fault_table { FaultTable, Problem }
import ./notice_table { NoticeTable }

view FaultsScreen(id: Text) at "/crossings/{id}/faults" in CrossingLayout {
  live history = await Server.faults.history(id)
  live raised = await Server.notices.history(id)

  <FaultTable
    problems={@history.sorted_by(it => it.outcome != :open).map(it => Problem.of_fault(it))}
    filter_by={:outcome}
    label={translate("Faults")}
    empty={
      if @raised.is_empty() {
        translate("No fault has been reported here.")
      } else {
        translate("No handover has reported a fault here.")
      }
    }
  />
  <NoticeTable list={@raised} title={translate("Notices")}/>
}
