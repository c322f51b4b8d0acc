// A level crossing, as the inspector sets it up, and the shift that's under way there.
import calls { CallError }
import ./equipment { Item }

pub type CrossingName = Text
  where not it.is_blank() and it.char_count() <= 60, "Enter a name of up to 60 characters."

pub type Place = Text where it.char_count() <= 100, "Keep this to 100 characters."

// What's painted on the crossing's sign.
pub data Sign { name: CrossingName, place: Place }

pub data Crossing { sign: Sign, keeper_ids: List<Text> = [], items: List<Item> = [] }

// The items that keepers have to check.
pub fn Crossing.items_in_use(self) -> List<Item> { @items.filter(item => not item.is_withdrawn) }

// The time between two handovers. `keeper_ids` has whoever has had the hut, and ends with the one
// who has it now. That's one keeper, unless the inspector has put another on duty.
pub data Shift {
  number: Int,
  began: Moment,
  keeper_ids: List<Text> = [],
  handover: OpenHandover? = none,
}

pub fn Shift.on_duty(self) -> Text? { @keeper_ids.last() }

// The two keepers of a handover.
pub data Pair { outgoing_id: Text, incoming_id: Text } where outgoing_id != incoming_id

pub fn Pair.has(self, keeper_id: Str) -> Bool {
  keeper_id == @outgoing_id or keeper_id == @incoming_id
}

// A handover that has begun. One that's called off and begun again has a new id, so a list that
// was meant for the first can't land in the second.
pub data OpenHandover { id: Text, pair: Pair }

// Both keepers have to check the same hut, so nothing there may change between their two lists.
pub fn Shift.check_no_handover(self) {
  if @handover is not none { fail handover_refusal() }
}

pub fn handover_refusal() -> CallError {
  calls.invalid("A handover is under way. Wait for it to finish, or call it off.")
}
