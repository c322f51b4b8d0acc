// The part of a crossing's set-up that says who works there.
import avatar { Avatar }
import calls
import icons { Icon }
import messages { translate }
import text_search
import widgets/combobox
import widgets/dialog
import widgets/menus { Menu, MenuItem }
import ../../src/people { Person }
import ../../src/roster { Duty, Keeper, Roster }

table Say              | text: Literal? {
  change(name: Text)   | `Change {name}`
  ask_duty(name: Text) | `Put {name} on duty without a handover?`
}

Say is translated

fn can_work(person: Person) -> Bool {
  person.role == :keeper and not (person.is_invited or person.is_disabled)
}

pub view RosterCard(id: Text, posted: Roster, everyone: List<Person>) {
  live others = everyone.filter(person => {
    can_work(person) and not posted.keepers.any(keeper => keeper.id == person.id)
  })

  <section class="card stack">
    <h2>{translate("Keepers")}</h2>
    if posted.keepers.size < 2 {
      <p class="alert warning">
        {translate("Post at least two keepers, so that they can hand over.")}
      </p>
    } else if posted.duty.keeper_id is none {
      <p class="alert warning">{translate("Put one keeper on duty to begin the first shift.")}</p>
    }
    <ul class="list roster">
      for keeper in posted.keepers {
        is_disabled = everyone.any(person => person.id == keeper.id and person.is_disabled)
        is_able = everyone.any(person => person.id == keeper.id and can_work(person))
        <KeeperRow
          id={id}
          keeper={keeper}
          duty={posted.duty}
          is_disabled={is_disabled}
          is_able={is_able}
        />
      }
    </ul>
    <KeeperPicker id={id} others={@others}/>
  </section>
}

view KeeperRow(id: Text, keeper: Keeper, duty: Duty, is_disabled: Bool, is_able: Bool) {
  live decision = calls.deciding_on(duty)

  action relieve() {
    skip if running

    detail = translate(
      "Do this only if the keeper on duty can't hand over. Nothing is checked, so the book will show that they shared the shift."
    )
    if await dialog.confirm(
      say(:ask_duty(keeper.name)),
      detail: detail,
      accept: translate("Put on duty"),
    ) {
      await Server.roster.put_on_duty(id, @decision.seen, keeper.id)
    }
  }

  <li>
    <Avatar name={keeper.bare_name}/>
    <div class="name">{keeper.name}</div>
    if is_disabled { <span class="badge danger">{translate("disabled")}</span> }
    if is_able and duty.keeper_id is none {
      <button
        class="small"
        on.click={await Server.roster.put_on_duty(id, @decision.seen, keeper.id)}
      >
        {translate("Put on duty")}
      </button>
    }
    if duty.keeper_id == keeper.id {
      <span class="badge primary">{translate("On duty")}</span>
    } else {
      <Menu class="ghost icon" aria-label={say(:change(keeper.name))}>
        view label() { <Icon name={icons.ellipsis}/> }
        if is_able and duty.keeper_id is not none {
          <MenuItem on.click={relieve()}>{translate("Put on duty without a handover")}</MenuItem>
        }
        <MenuItem on.click={await Server.roster.take_off(id, keeper.id)}>
          {translate("Take off this crossing")}
        </MenuItem>
      </Menu>
    }
  </li>
}

// Anyone can join under any name, so the address is shown too.
view KeeperPicker(id: Text, others: List<Person>) {
  var typed = ""

  <label>
    {translate("Post a keeper")}
    <combobox.Combobox
      aria-label={translate("Post a keeper")}
      placeholder={translate("Name or email")}
      text={@typed}
      options={others.filter(
        person => text_search.contains("{person.name} {person.email}", @typed)
      )}
      no_options={translate("Nobody else matches. Invite them under People.")}
      on.input={@typed = value}
      on.pick={
        @typed = ""
        await Server.roster.post(id, value.id)
      }
    >
      view row(person) { "{person.name} ({person.email})" }
    </combobox.Combobox>
  </label>
}
