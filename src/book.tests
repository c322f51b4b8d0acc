// The rules would all hold on a server that refused everything. So this has people try anything in
// any order, and a plain model of NOTES.md says which requests have to work, and what the book
// says.
import calls { Edit, ExportCall, Seen }
import server/scenarios { TestClient, kill, start }
import ./account
import ./crossing { Sign }
import ./crossings
import ./handovers
import ./helpers {
  Crew, Person, fate_text, hand_over, put_on_duty, raising, red_lamp, renaming, renaming_self,
  repairing,
}
import ./lists { Entry }
import ./main { play }
import ./notices
import ./people
import ./repairs { ItemInShift }
import ./reports
import ./roster { Duty }
import ./setup
import ./sorting { Condition }

with scenarios

type Who = amr | badr | dina

// How many of the crossing's notices are newer than the one that's meant.
type Age = Int where 0 <= it <= 2

// Only the red lamp ever has a problem.
type Request =
  | begin(by: Who, incoming: Who)
  | save(by: Who, said: Condition)
  | call_off(by: Who?)  // by the inspector, if none
  | put_on_duty(Who)
  | post(Who)
  | take_off(Who)
  | add_item
  | change_sign
  | repair
  | take_back
  | take_back_first  // the shift's first repair, which may not be its latest
  | raise(by: Who?)  // by whoever is on duty, if none
  | cancel(by: Who?, age: Age)
  | rename(by: Who?, who: Who)  // by the inspector, if none. It adds an x.

// Single requests would seldom add up to a whole handover.
type Step =
  | ask(Request)
  // They're made an inspector for this, and send it in that one's place.
  | ask_promoted(Who, Request)
  | hand_over(to: Who, outgoing: Condition, incoming: Condition)
  | restart

type Steps = List<Step> where it.size <= 24

// `repair` says which of its shift's repairs closed it.
data ModelNotice { keeper: Text, fate: Text = "open", repair: Int? = none }

data Model {
  names: List<Text> = ["amr", "badr", "dina"],
  posted: List<Who> = [:amr, :badr, :dina],
  shift: List<Who> = [:amr],
  incoming: Who? = none,
  sealed: (Who, Condition)? = none,
  fault_since: Int? = none,
  noticed_by: Text? = none,
  repairs: Int = 0,
  notices: List<ModelNotice> = [],  // newest first
  pages: List<Text> = [],
}

fn Model.on_duty(self) -> Who { @shift[@shift.size - 1] }

fn Model.name(self, who: Who) -> Text { @names[Int(who)] }

// How a record reads today. A name that has since been changed has its owner's address.
fn Model.as_read(self, written: Str) -> Text {
  written.words()
    .list()
    .map(word => {
      name = word.cut(':').0
      owner = Who.all.first_where(who => name.starts_with(who.name)) else return Text(word)
      if name == @name(owner) { return Text(word) }
      word.replace(name, "{name} ({owner.name}@example.com)")
    })
    .join(" ")
}

fn Model.is_checking(self, who: Who) -> Bool {
  @incoming is not none and (who == @on_duty() or who == @incoming)
}

fn Model.is_waiting(self) -> Bool {
  (@fault_since is not none and @repairs == 0) or @notices.any(notice => notice.fate == "open")
}

fn Model.allows(self, request: Request) -> Bool {
  is_quiet = @incoming is none
  match request {
    :begin(by, incoming) => @posted.has(incoming)
      and incoming != @on_duty()
      and (by == incoming or by == @on_duty())
      and (is_quiet or @incoming == incoming)
    :save(by, _) => @is_checking(by)
    :call_off(some(by)) => @is_checking(by) and (@sealed is none or @sealed?.0 == by)
    :call_off(none) => not is_quiet
    :put_on_duty(who) => is_quiet and @posted.has(who)
    :post(_) | :change_sign => true
    :take_off(who) => who != @on_duty() and who != @incoming
    :add_item => is_quiet
    :repair => is_quiet and @is_waiting()
    :take_back => is_quiet and @repairs > 0
    :take_back_first => is_quiet and @repairs == 1
    :raise(by) => is_quiet and (by is none or by == @on_duty())
    :cancel(by, age) => @allows(:raise(by)) and @notices.get(age)?.fate == "open"
    :rename(by, who) => by is none or by == who
  }
}

fn Model.allows_promoted(self, promoted: Who, request: Request) -> Bool {
  is_own_shift = @shift.has(promoted) or @incoming == promoted
  match request {
    :begin(_, incoming) => incoming != promoted and @allows(request)
    :save(_, _) => @incoming != promoted and @allows(request)
    :raise(_) | :cancel(_, _) => @allows(request)
    :call_off(by) if by is some(who) and who != promoted => @allows(request)
    :call_off(_) => @allows(:call_off(if is_own_shift { promoted } else { none }))
    :rename(some(by), _) if by != promoted => @allows(request)
    :rename(_, who) => who == promoted or not (is_own_shift and @is_checking(who))
    :put_on_duty(who) | :post(who) if who == promoted => false
    else => not is_own_shift and @allows(request)
  }
}

fn Model.apply(edit self, request: Request) {
  match request {
    :begin(_, incoming) => @incoming = incoming
    :save(by, said) => if @sealed is some((author, first)) and author != by {
      if author == @on_duty() { @finish(first, said) } else { @finish(said, first) }
    } else {
      @sealed = (by, said)
    }
    :call_off(_) => {
      @incoming = none
      @sealed = none
    }
    :put_on_duty(who) => @shift = @shift.filter(other => other != who) + [who]
    :post(who) => @posted.push(who)
    :take_off(who) => @posted.retain(other => other != who)
    :add_item | :change_sign => {}
    :repair => {
      @repairs += 1
      for edit notice in @notices {
        if notice.fate == "open" { (notice.fate, notice.repair) = ("repaired", @repairs) }
      }
    }
    :take_back | :take_back_first => {
      for edit notice in @notices {
        if notice.repair == @repairs { notice = ModelNotice { keeper: notice.keeper } }
      }

      @repairs -= 1
    }
    :raise(_) => @notices.insert(0, ModelNotice { keeper: @name(@on_duty()) })
    :cancel(_, age) => @notices[age].fate = "cancelled by {@name(@on_duty())}"
    :rename(_, who) => @names[Int(who)].add("x")
  }
}

fn Model.finish(edit self, outgoing: Condition, incoming: Condition) {
  relief = @incoming else panic("a list is only saved during a handover")
  is_fresh = @fault_since is none or @repairs > 0
  is_good = outgoing == :good and incoming == :good
  verdict = if outgoing != incoming {
    "disputed"
  } else if is_good {
    "good"
  } else if @repairs > 0 or (is_fresh and not @pages.is_empty()) {
    "new"
  } else {
    "inherited"
  }

  since: Int? = if is_good { none } else if is_fresh { @pages.size + 1 } else { @fault_since }
  keepers = @shift.map(who => @name(who)).join(" ")
  var page =
    "{keepers} to {@name(relief)}: {outgoing.name} {incoming.name} {verdict} {since else 0}"
  first_open = @notices.last_where(notice => notice.fate == "open")?.keeper
  noticed_by: Text? = if is_good { none } else if is_fresh { first_open } else { @noticed_by }
  if noticed_by is some(name) { page.add(" noticed by {name}") }

  self = Model {
    names: @names,
    posted: @posted,
    shift: [relief],
    fault_since: since,
    noticed_by,
    notices: @notices.map(notice => ModelNotice {
      keeper: notice.keeper,
      fate: if notice.fate == "open" { "open at the handover" } else { notice.fate },
    }),
    pages: @pages + [page],
  }
}

fn Crew.person(self, who: Who) -> Person { [@amr, @badr, @dina][Int(who)] }

fn is_accepted<T: Owned>(client: TestClient, call: ExportCall<T>) -> Bool {
  status = client.post_call(call).status()
  expect status is 200 | 400..=499
  status == 200
}

// Sends a request as a page that's up to date would, whether or not it would offer that.
fn Crew.ask(self, request: Request) -> Bool {
  status = @inspector.send(Server.handovers.status(@id))
  (seen, handover_id) = (Seen.of(status.duty), status.handover?.id else "none")
  standings = @inspector.send(Server.crossings.standings(@id))
  lamp = standings[red_lamp]
  target = ItemInShift { crossing_id: @id, shift: status.duty.shift, item_id: red_lamp }

  match request {
    :begin(by, incoming) =>
      is_accepted(@person(by).client, Server.handovers.begin(@id, seen, @person(incoming).id))
    :save(by, said) => {
      mine = @person(by).client.send(Server.lists.mine(@id)) catch _ { none }
      entries = standings.map(it => Entry {
        item_id: it.item.id,
        condition: if it.item.id == red_lamp { said } else { Condition.good },
        note: "",
      })

      change = Edit.of(mine?.entries else [], entries)
      is_accepted(@person(by).client, Server.lists.save(@id, handover_id, change))
    }
    :call_off(by) => {
      client = if by is some(who) { @person(who).client } else { @inspector }
      is_accepted(client, Server.handovers.call_off(@id, handover_id))
    }
    :put_on_duty(who) =>
      is_accepted(@inspector, Server.roster.put_on_duty(@id, seen, @person(who).id))
    :post(who) => is_accepted(@inspector, Server.roster.post(@id, @person(who).id))
    :take_off(who) => is_accepted(@inspector, Server.roster.take_off(@id, @person(who).id))
    :add_item => is_accepted(@inspector, Server.setup.add_item(@id, :other, "Key {standings.size}"))
    :change_sign => {
      sign = @inspector.send(Server.crossings.get(@id)).sign
      change = Edit.of(sign, Sign { ..sign, place: "km {status.duty.shift}" })
      is_accepted(@inspector, Server.setup.change_sign(@id, change))
    }
    :repair =>
      is_accepted(@inspector, repairing(@id, target.shift, red_lamp, previous_id: lamp.repair?.id))
    :take_back =>
      is_accepted(@inspector, Server.repairs.take_back(target, lamp.repair?.id else "none"))
    :take_back_first => {
      closing = @inspector.send(Server.notices.history(@id)).filter_map(notice => {
        if notice.shift == status.duty.shift and notice.fate is :repaired(done) {
          done.id
        } else {
          none
        }
      })

      first_id = lamp.fault?.repair?.id else closing.last() else "none"
      is_accepted(@inspector, Server.repairs.take_back(target, first_id))
    }
    :raise(by) => is_accepted(@keeper(by, status.duty), raising(@id, red_lamp))
    :cancel(by, age) => {
      raised = @inspector.send(Server.notices.history(@id))
      call =
        Server.notices.cancel(@id, raised.get(age)?.shift else 0, raised.get(age)?.number else 0)
      is_accepted(@keeper(by, status.duty), call)
    }
    :rename(by, who) => {
      from = @person(who).client.send(Server.account.my_bare_name())
      to = "{from}x"
      call = if by == who { renaming_self(from, to) } else { renaming(@person(who).id, from, to) }
      is_accepted(if by is some(keeper) { @person(keeper).client } else { @inspector }, call)
    }
  }
}

fn Crew.keeper(self, who: Who?, duty: Duty) -> TestClient {
  on_duty = Who.all.first_where(other => @person(other).id == duty.keeper_id)
  @person(who else on_duty else panic("Amr began on duty")).client
}

fn Crew.check_notices(self, model: Model) {
  shown = @inspector.send(Server.notices.history(@id)).map(notice => {
    fate = if notice.fate is :repaired(_) { "repaired" } else { fate_text(notice.fate) }
    "{notice.keeper} {fate}".lower_ascii()
  })

  expect shown == model.notices.map(notice => model.as_read("{notice.keeper} {notice.fate}"))
  expect @inspector.send(Server.crossings.standings(@id))[red_lamp].is_waiting == model.is_waiting()
}

fn Crew.ask_promoted(self, who: Who, request: Request) -> Bool {
  promoted = @person(who)
  @inspector.send(Server.people.set_role(promoted.id, :inspector))
  was_accepted = Crew { ..self, inspector: promoted.client }.ask(request)
  @inspector.send(Server.people.set_role(promoted.id, :keeper))
  was_accepted
}

fn Crew.pages(self) -> List<Text> {
  var pages = List<Text>()
  while @inspector.send(Server.reports.get(@id, pages.size + 1)) is some(report) {
    Line { outgoing, incoming, verdict, since } = report.findings[red_lamp].line
    keepers = "{report.shift_keepers.join(" ")} to {report.incoming}".lower_ascii()
    marks = "{outgoing.condition.name} {incoming.condition.name}"
    noticed = report.findings[red_lamp].origin?.first_noticed.map(it => " noticed by {it.keeper}")
    pages.push("{keepers}: {marks} {verdict.name} {since else 0}{(noticed else "").lower_ascii()}")
  }

  pages
}

// Returns the book, once the server has agreed with the model at every step.
fn play_out(steps: [Step]) -> List<Text> {
  crew = Crew()
  var model = Model {}
  for step in steps {
    if step is :restart {
      kill()
      start([])
    }

    if step is :ask_promoted(who, request) {
      is_allowed = model.allows_promoted(who, request)
      expect (step, crew.ask_promoted(who, request)) == (step, is_allowed)
      if is_allowed { model.apply(request) }
    }

    requests: List<Request> = match step {
      :ask(request) => [request]
      :hand_over(to, outgoing, incoming) => [
        :begin(to, to),
        :save(model.on_duty(), outgoing),
        :save(to, incoming),
      ]
      :restart | :ask_promoted(_, _) => []
    }

    for request in requests {
      is_allowed = model.allows(request)
      expect (request, crew.ask(request)) == (request, is_allowed)
      if is_allowed { model.apply(request) }
    }

    crew.check_notices(model)
  }

  expect crew.pages() == model.pages.map(page => model.as_read(page))
  model.pages
}

test "the server accepts just what a plain model does, and writes the same book" (steps: Steps) {
  set_time_limit(5m)
  play(() => { _ = play_out(steps) })
}

// Among all those requests, a notice would seldom meet a second repair.
type NoticeStep =
  | raise
  | raise_and_repair
  | cancel(Age)
  | repair
  | take_back(is_first: Bool)
  | put_on_duty(Who)
  | rename(Who)
  | hand_over(to: Who, outgoing: Condition, incoming: Condition?)  // They agree, if none.

type NoticeSteps = List<NoticeStep> where 12 <= it.size <= 16

test "notices and their repairs, in any order, end as the model says" (story: NoticeSteps) {
  set_time_limit(5m)
  steps = story.flat_map(step => steps_for(step))
  play(() => { _ = play_out(steps) })
}

fn steps_for(step: NoticeStep) -> List<Step> {
  match step {
    :raise => [:ask(:raise(none))]
    :raise_and_repair => [:ask(:raise(none)), :ask(:repair)]
    :cancel(age) => [:ask(:cancel(none, age))]
    :repair => [:ask(:repair)]
    :take_back(is_first) => [:ask(if is_first { :take_back_first } else { :take_back })]
    :put_on_duty(who) => [:ask(:put_on_duty(who))]
    :rename(who) => [:ask(:rename(who, who))]
    :hand_over(to, outgoing, incoming) => [:hand_over(to, outgoing, incoming else outgoing)]
  }
}

test "a fault is followed through a relief, a call-off, a restart and a repair that's taken back" {
  play(() => {
    pages = play_out([
      :hand_over(:badr, :good, :good),
      :ask(:put_on_duty(:dina)),
      :ask(:take_off(:badr)),
      :hand_over(:amr, :faulty, :faulty),
      :ask(:repair),
      :ask(:begin(:amr, :dina)),
      :ask(:save(:dina, :good)),
      :ask(:take_back),
      :restart,
      :ask(:call_off(:amr)),
      :ask(:call_off(none)),
      :ask(:take_back),
      :ask(:add_item),
      :ask(:post(:badr)),
      :hand_over(:badr, :missing, :missing),
      :ask(:repair),
      :hand_over(:dina, :good, :faulty),
    ])

    expect pages == [
      "amr to badr: good good good 0",
      "badr dina to amr: faulty faulty new 2",
      "amr to badr: missing missing inherited 2",
      "badr to dina: good faulty disputed 4",
    ]
  })
}

test "whatever someone's part in a shift, each request works for them as the model says" {
  play(() => {
    who = each(Who.amr, Who.badr, Who.dina)
    requests: List<Request> = [
      :change_sign, :add_item, :repair, :take_back, :take_off(:amr), :post(:amr), :call_off(none),
      :raise(who), :cancel(who, 0), :rename(none, :amr), :rename(none, :badr),
    ]

    tries: List<Step> = requests.map(request => :ask_promoted(who, request))
    _ = play_out(
      [:hand_over(:badr, :faulty, :faulty)]
        + tries
        + [:ask(:repair), :ask_promoted(who, :put_on_duty(:dina)), :ask(:put_on_duty(:dina))]
        + tries
        + [:ask(:begin(:amr, :amr)), :ask(:save(each(Who.amr, Who.dina), :faulty))]
        + tries
        + tries
    )
  })
}
