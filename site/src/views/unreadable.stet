// The warning for each saved board that can't be read, which is on every screen.
import icons { Icon }
import ../files
import ../state
import ../unreadable

pub view UnreadableWarnings() {
  for text in unreadable.texts {
    <section class="alert danger unreadable" role="alert">
      <p>
        "A board that was saved here can't be read"
        if state.is_sample { ", so this is the sample." } else { "." }
        " It's kept until you discard it. If you have a backup, you can restore that."
      </p>
      <div class="row">
        <button class="small" on.click={files.download_unreadable(text)}>
          <Icon name={icons.download}/>"Download it"
        </button>
        <button class="small" on.click={files.discard_unreadable(text)}>"Discard it"</button>
      </div>
    </section>
  }
}
