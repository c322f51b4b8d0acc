// How things stand in one hut.
import ../../src/crossings
import ./crossing_layout { CrossingLayout }
import ./items { Picture, item_name }

view HutScreen(id: Text) at "/crossings/{id}" in CrossingLayout {
  live hut = await Server.crossings.get(id)

  <ul class="tiles">
    for item in @hut.items {
      <li class="card row item-tile"><Picture kind={item.kind}/><h3>{item_name(item)}</h3></li>
    }
  </ul>
}
