// One handover. While it's under way, this is where each of its keepers checks the hut.
import icons { Icon }
import messages { translate }
import ../../src/crossings
import ../../src/handovers
import ../../src/lists
import ./checklist { OwnList }
import ./duty_panel { CallOffButton, DutyPanel, Sides }
import ./shell { Shell }

table Say            | text: Literal? {
  title(number: Int) | `Handover {number}`
}

Say is translated

view HandoverScreen(id: Text, number: Int) at "/crossings/{id}/handovers/{number}" in Shell {
  live hut = await Server.crossings.get(id)
  live status = await Server.handovers.status(id)
  live list = await Server.lists.mine(id)

  <title>"{@hut.sign.name}: {say(:title(number))}"</title>
  <div class="stack sheet-of-paper">
    <a class="back" href="/crossings/{id}"><Icon name={icons.arrow_left}/>{@hut.sign.name}</a>
    if number == @status.duty.shift and @list is some(list) and @status.handover is some(progress) {
      <div class="row">
        <h1>{say(:title(number))}</h1>
        <div class="end"><CallOffButton id={id} progress={progress}/></div>
      </div>
      <Sides progress={progress}/>
      <OwnList key={list.handover_id} id={id} list={list} items={@hut.items}/>
    } else {
      <h1>{say(:title(number))}</h1>
      <p class="alert">
        {translate(
          "This handover isn't in the book. It was called off, or hasn't been finished yet."
        )}
      </p>
      <div class="card"><DutyPanel id={id} status={@status}/></div>
    }
  </div>
}
