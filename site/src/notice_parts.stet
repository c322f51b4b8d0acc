// What's said of a notice, wherever it's shown.
import icons
import messages { translate }
import ../../src/notices { ShownNotice }
import ./conditions { condition_phrase }
import ./fault_parts { signature }
import ./phrases { Phrase, quoted }

pub fn notice_badge() -> Phrase {
  :label("badge verdict is-noticed", translate("Notice"), icons.bell)
}

pub fn notice_phrase(notice: ShownNotice) -> Phrase {
  :div("mark notice", [
    condition_phrase(notice.condition),
    quoted(notice.note),
    signature(notice.keeper, notice.raised),
  ])
}
