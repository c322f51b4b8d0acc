// What's said of a notice, wherever it's shown.
import icons { Icon }
import messages { translate }
import ../../src/notices { ShownNotice }
import ./conditions { MarkText, mark_words }
import ./fault_parts { Signature, signature_words }

pub view NoticeBadge() {
  <span class="badge verdict is-noticed"><Icon name={icons.bell}/>{translate("Notice")}</span>
}

pub fn notice_words(notice: ShownNotice) -> Text {
  "{mark_words(notice.condition, notice.note)} {signature_words(notice.keeper, notice.raised)}"
}

pub view NoticeText(notice: ShownNotice) {
  <div class="mark notice">
    <MarkText condition={notice.condition} note={notice.note}/>
    <Signature name={notice.keeper} at={notice.raised}/>
  </div>
}
