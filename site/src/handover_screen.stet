// One handover. While it's under way, this is where each of its keepers checks the hut, and then it
// shows how their lists compare.
import icons { Icon }
import locale
import messages { translate }
import ../../src/crossings
import ../../src/handovers
import ../../src/lists
import ../../src/reports
import ./checklist { OwnList }
import ./comparison { Comparison }
import ./duty_panel { CallOffButton, DutyPanel, Sides }
import ./notice_table { NoticeTable }
import ./shell { Shell }
import ./times { day_and_time }

table Say                         | text: Literal? {
  title(number: Int)              | `Handover {number}`
  handed_over(outgoing: Text, incoming: Text, time: Text) | `{outgoing} handed over to {incoming} on {time}`
  ended(number: Int, time: Text)  | `It ended shift {number}, which began {time}`
  saved(keeper: Text, time: Text) | `{keeper} saved their list on {time}`
  shared(keepers: Text)           | `The hut changed hands without a check, so this shift was shared by {keepers}.`
}

Say is translated

view HandoverScreen(id: Text, number: Int) at "/crossings/{id}/handovers/{number}" in Shell {
  live hut = await Server.crossings.get(id)
  live status = await Server.handovers.status(id)
  live list = await Server.lists.mine(id)
  live report = await Server.reports.get(id, number)

  <title>"{@hut.sign.name}: {say(:title(number))}"</title>
  <div class="stack sheet-of-paper">
    <a class="back" href="/crossings/{id}">
      <Icon name={icons.arrow_left} class="arrow"/>{@hut.sign.name}
    </a>
    if @report is some(report) {
      // The focus brings a keeper back up from the foot of the form that this replaces.
      <hgroup>
        <h1 tabindex="-1" autofocus>{say(:title(number))}</h1>
        <p>{say(:handed_over(report.outgoing, report.incoming, day_and_time(report.finished)))}</p>
        <p>{say(:ended(number, day_and_time(report.shift_began)))}</p>
        <ListTime keeper={report.outgoing} saved={report.outgoing_saved}/>
        <ListTime keeper={report.incoming} saved={report.incoming_saved}/>
      </hgroup>
      if report.shift_keepers.size > 1 {
        <p class="alert">{say(:shared(locale.list(report.shift_keepers)))}</p>
      }
      <Comparison report={report}/>
      <NoticeTable
        list={report.notices}
        title={translate("This shift's notices")}
        is_one_shift={true}
      />
    } else if number == @status.duty.shift
        and @list is some(list)
        and @status.handover is some(progress) {
      <div class="row">
        <h1>{say(:title(number))}</h1>
        <div class="end"><CallOffButton id={id} status={@status} progress={progress}/></div>
      </div>
      <Sides progress={progress}/>
      <OwnList key={list.handover_id} id={id} list={list} items={@hut.items}/>
    } else {
      <h1>{say(:title(number))}</h1>
      <p class="alert">
        {translate(
          "This handover isn't in the book. It was called off, or hasn't been finished yet."
        )}
      </p>
      <div class="card"><DutyPanel id={id} status={@status}/></div>
    }
  </div>
}

// A list that was saved before times were kept has none, and none is guessed.
view ListTime(keeper: Text, saved: Moment?) {
  if saved is some(time) {
    <p class="list-time">{say(:saved(keeper, day_and_time(time)))}</p>
  }
}
