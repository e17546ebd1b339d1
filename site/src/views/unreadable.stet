// Saved data that can't be read may still be mended by hand, so it's offered exactly as it was.
import browser
import icons { Icon }
import ../desk

fn download(text: Str) { Files.download(File([text], "observatory-unreadable.txt")) }

pub view UnreadableWarning() {
  <div class="alert danger" role="alert">
    <div class="row">
      <span>
        "What this browser had saved can't be read, so this is the example. Restore a copy from Observatory."
      </span>
      <button class="small" on.click={if desk.unreadable_text() is some(text) { download(text) }}>
        <Icon name={icons.download}/>"Download the unreadable data"
      </button>
    </div>
  </div>
}

pub view UnreadableData() {
  var texts = List<Text>()

  task look {
    restart on desk.is_unreadable

    @texts = desk.all_unreadable_texts()
  }

  if not @texts.is_empty() {
    <p class="warning">"This browser has saved data that couldn't be read. It's kept as it was."</p>
    <div class="row">
      for at, text in @texts key at {
        <button on.click={download(text)}>
          <Icon name={icons.download}/>
          if @texts.size == 1 {
            "Download the unreadable data"
          } else {
            "Download the unreadable data ({at + 1} of {@texts.size})"
          }
        </button>
      }
    </div>
  }
}
