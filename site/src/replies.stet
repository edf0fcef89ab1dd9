// The replies that are being written to offers, and haven't been sent.
import notices

// By the offer's id. This outlasts the field, and is the only copy. Signing out loads the page
// afresh, which empties it.
var unsent = Map<Text, Text>()

pub fn reply_to(offer_id: Str) -> Text { @unsent.get(offer_id) else "" }

pub view ReplyField(offer_id: Str, label: Str) {
  // After Back or Forward, Stet may quote what was typed on an earlier visit as if it were lost.
  // Its writer has since replaced that, and nothing is lost while `unsent` has what they left.
  task dismiss_old_quotes {
    restart on notices.all

    for notice in notices.all {
      if notice.kind is :text_removed and @unsent.has(offer_id) { notice.choose(:dismiss) }
    }
  }

  <label>
    {label}
    <textarea
      maxlength="500"
      value={reply_to(offer_id)}
      on.input={@unsent[offer_id] = value}
    ></textarea>
  </label>
}
