import icons { Icon }
import site
import widgets/dialog
import widgets/toasts
import ./desk
import ./screens { Screen }
import ./views/functions_screen { FunctionsScreen }
import ./views/handover_screen { HandoverScreen }
import ./views/logbook_screen { LogbookScreen }
import ./views/masthead { Masthead }
import ./views/queue_screen { QueueScreen }
import ./views/setup { ExampleNotice, Setup, SetupButton }
import ./views/tonight { Tonight }

const config = site.Config { base: "./" }

view Page() {
  <div>
    <Masthead>
      <Navigation/>
      <div class="tools">
        <button class="ghost small" disabled={not desk.can_undo} on.click={desk.undo_last()}>
          <Icon name={icons.undo_2}/>"Undo"
        </button>
        <SetupButton/>
      </div>
    </Masthead>
    <main>
      if desk.is_unreadable {
        <p class="alert danger" role="alert">
          "What this browser had saved can't be read, so this is the example. Restore a copy from Observatory."
        </p>
      }
      if desk.site.is_example { <ExampleNotice/> }
      match screens.current {
        :queue => {
          <Tonight/>
          <QueueScreen/>
        }
        :functions => <FunctionsScreen/>
        :logbook => <LogbookScreen/>
        :handover => <HandoverScreen/>
      }
    </main>
    <Setup/>
    <dialog.ConfirmDialog/>
    <toasts.ToastList/>
  </div>
}

view Navigation() {
  <nav aria-label="Screens">
    for screen in Screen.all {
      <a href="?screen={screen.name}" aria-current={if screen == screens.current { "page" }}>
        {screen.label}
      </a>
    }
  </nav>
}
