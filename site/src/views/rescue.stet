// Says that the saved book couldn't be read, and offers its text, so that someone can rescue it.
import browser
import icons { Icon }
import storage
import ../studio/shelf

// The text whose message she has dismissed. That's remembered, so a reload doesn't bring it back.
live dismissed = storage.slot<Text?>("dismissed", none)

task forget_dismissal {
  run while shelf.unread_text is none and @dismissed.value is not none

  @dismissed.set(none)
}

pub view UnreadNotice() {
  live shown = if shelf.is_earlier_version { "an earlier version of it" } else { "the sample book" }

  if shelf.unread_text is some(text) and @dismissed.value != text {
    <div class="unread alert warning" role="alert">
      <p>
        <strong>"Your saved book couldn’t be read, so this is {@shown}."</strong>
        "Before you change anything, save the unread text. Someone may be able to rescue your book from it."
      </p>
      <div class="row">
        <button on.click={Files.download(File([text], "Unread book.json"))}>
          <Icon name={icons.life_buoy}/>"Save the unread text"
        </button>
        <button class="ghost" on.click={@dismissed.set(text)}>"Dismiss"</button>
      </div>
    </div>
  }
}
