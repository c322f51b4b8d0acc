// A crossing's name and tabs, which go around each of its screens.
import messages { translate }
import router
import widgets/tabs
import ../../src/account
import ../../src/crossings
import ./shell { Shell }

type Section = hut | book | faults | setup

fn Section.title(self) -> Text {
  match self {
    :hut => translate("Hut")
    :book => translate("Book")
    :faults => translate("Faults")
    :setup => translate("Set-up")
  }
}

pub view CrossingLayout(id: Text, children: view()) at "/crossings/{id}" in Shell {
  live hut = await Server.crossings.get(id)
  live is_inspector = await Server.account.is_inspector()
  live sections = Section.all.filter(section => section != :setup or @is_inspector)
  live current = Section.from_name(router.segments().get(2) else "") else :hut

  fn open(section: Section) {
    if section == :hut {
      router.push("/crossings/{id}")
    } else {
      router.push("/crossings/{id}/{section.name}")
    }
  }

  <title>"{@hut.sign.name}: {@current.title()}"</title>
  <header>
    <hgroup><h1>{@hut.sign.name}</h1><p>{@hut.sign.place}</p></hgroup>
  </header>
  <div>
    <tabs.Tabs
      id="sections"
      aria-label={@hut.sign.name}
      items={@sections}
      selected={@current}
      on.select={open(value)}
    >
      view label(section) { {section.title()} }
    </tabs.Tabs>
    <tabs.Panel id="sections" class="stack roomy">children()</tabs.Panel>
  </div>
}
