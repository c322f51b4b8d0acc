// How things stand in one hut.
import ../../src/crossings
import ../../src/handovers
import ./crossing_layout { CrossingLayout }
import ./duty_panel { DutyPanel }
import ./items { Picture, item_name }

view HutScreen(id: Text) at "/crossings/{id}" in CrossingLayout {
  live hut = await Server.crossings.get(id)
  live status = await Server.handovers.status(id)

  <div class="card"><DutyPanel id={id} status={@status}/></div>
  <ul class="tiles">
    for item in @hut.items {
      <li class="card row item-tile"><Picture kind={item.kind}/><h3>{item_name(item)}</h3></li>
    }
  </ul>
}
